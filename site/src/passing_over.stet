// Which cars a car is compared with once some are left out, and which of those it passes over.
import ./cars { Car }
import ./left_out { LeftOut }
import ./similarity {
  Band, closest, closest_first, comparables, distance, further_places, is_in_band, max_comparables,
}

// Returns the cars to compare with, and those that are passed over.
pub fn choose(
  car: Car,
  market: [Car],
  left_out: LeftOut,
  looks_further: Bool,
) -> (List<Car>, List<Car>) {
  claim result.0 == comparables(car, left_out.remaining(market), looks_further)
  claim result.1 == passed_over(car, market, left_out, looks_further)

  // The market is read only once, since this runs for every car in it.
  similar = market.filter(other => is_candidate(car, other, looks_further))
  proof candidates_suffice(car, market, left_out, looks_further)
  (
    comparables(car, left_out.remaining(similar), looks_further),
    passed_over(car, similar, left_out, looks_further),
  )
}

fn is_candidate(car: Car, other: Car, looks_further: Bool) -> Bool {
  // Most listings are of another model, and ruling those out first keeps the search quick.
  other.model == car.model
    and (is_in_band(car, other, :near) or (looks_further and is_in_band(car, other, :further)))
}

// Returns the listings that are passed over for this car, closest first.
pub fn passed_over(car: Car, market: [Car], left_out: LeftOut, looks_further: Bool) -> List<Car> {
  claim every other in result { left_out.has(other) }
  claim every j in 0..result.size {
    every i in 0..j { similarity.is_preferred(car, result[i], result[j], market) }
  }

  near = first_left_out(closest_first(car, market, :near), left_out, max_comparables)
  places = further_places(car, left_out.remaining(market), looks_further)
  if places == 0 { return near }
  further = first_left_out(closest_first(car, market, :further), left_out, places)
  merged(car, market, near, further)
}

// A listing that misses one limit can be closer than one that only just meets both.
fn merged(car: Car, market: [Car], near: [Car], further: [Car]) -> List<Car> {
  claim every other in market { result.has(other) == (near.has(other) or further.has(other)) }
  claim every other in result { market.has(other) }
  claim every j in 0..result.size {
    every i in 0..j { similarity.is_preferred(car, result[i], result[j], market) }
  }

  var cars = market.filter(other => near.has(other) or further.has(other))
  cars.sort_by(other => distance(car, other))
  cars
}

// Returns the left-out cars that come before the last place is taken.
fn first_left_out(ranked: [Car], left_out: LeftOut, places: Size) -> List<Car> {
  claim any end in 0..=ranked.size { result == ranked[..end].filter(other => left_out.has(other)) }
  claim every other in result { ranked.has(other) and left_out.has(other) }
  claim if places == 0 { result.is_empty() }
  claim if ranked.all_distinct(other => other.id) {
    every i, other in ranked {
      result.has(other)
        == (left_out.has(other) and ranked[..i].count(it => not left_out.has(it)) < places)
    }
  }

  var passed = List<Car>(), places_taken = 0
  for at, other in ranked {
    invariant places_taken == ranked[..at].count(it => not left_out.has(it))
      and places_taken <= places
    invariant passed == ranked[..at].filter(it => left_out.has(it))
    invariant every i in 0..at { ranked[..i].count(it => not left_out.has(it)) < places }

    if places_taken == places { break }
    if left_out.has(other) { passed.push(other) } else { places_taken += 1 }
  }

  passed
}

// A listing is passed over just when it's left out, and would be among the car's comparisons were
// it alone brought back.
pub proof fn passed_over_would_return(
  car: Car,
  back: Car,
  market: [Car],
  left_out: LeftOut,
  looks_further: Bool,
) {
  require market.all_distinct(other => other.id)

  spec with_it = market.filter(other => other == back or not left_out.has(other))
  claim passed_over(car, market, left_out, looks_further).has(back)
    == (left_out.has(back) and comparables(car, with_it, looks_further).has(back))

  places = further_places(car, left_out.remaining(market), looks_further)
  would_return_to_band(car, back, market, left_out, :near, 12)
  would_return_to_band(car, back, market, left_out, :further, places)

  // Bringing back a listing that's further away leaves as many places for such listings.
  if is_in_band(car, back, :further) {
    filters_agree(
      market,
      other => other == back or not left_out.has(other),
      other => not left_out.has(other),
      other => is_in_band(car, other, :near),
    )
    prove with_it.filter(other => is_in_band(car, other, :near))
      == left_out.remaining(market).filter(other => is_in_band(car, other, :near))
    prove further_places(car, with_it, looks_further) == places
  }
}

// Leaving out never changes a car's comparisons without its screen listing something.
pub proof fn no_silent_change(car: Car, market: [Car], left_out: LeftOut, looks_further: Bool) {
  require market.all_distinct(other => other.id)
    and passed_over(car, market, left_out, looks_further).is_empty()
  claim comparables(car, left_out.remaining(market), looks_further)
    == comparables(car, market, looks_further)

  places = further_places(car, left_out.remaining(market), looks_further)
  prove every other in first_left_out(closest_first(car, market, :near), left_out, 12) {
    passed_over(car, market, left_out, looks_further).has(other)
  }

  prove every other in first_left_out(closest_first(car, market, :further), left_out, places) {
    passed_over(car, market, left_out, looks_further).has(other)
  }

  no_change_to_band(car, market, left_out, :near, 12)
  no_change_to_band(car, market, left_out, :further, places)
}

proof fn would_return_to_band(
  car: Car,
  back: Car,
  market: [Car],
  left_out: LeftOut,
  band: Band,
  places: Size,
) {
  require market.all_distinct(other => other.id)

  spec with_it = market.filter(other => other == back or not left_out.has(other))
  claim first_left_out(closest_first(car, market, band), left_out, places).has(back)
    == (left_out.has(back) and closest(car, with_it, band, places).has(back))

  ranked = closest_first(car, market, band)
  similarity.filtering_keeps_the_ranking(
    car,
    market,
    band,
    other => other == back or not left_out.has(other),
  )
  if ranked.find(back) is some(at) { place_after_filter(ranked, at, left_out, places) }
}

proof fn no_change_to_band(car: Car, market: [Car], left_out: LeftOut, band: Band, places: Size) {
  require market.all_distinct(other => other.id)
  require first_left_out(closest_first(car, market, band), left_out, places).is_empty()
  claim closest(car, left_out.remaining(market), band, places) == closest(car, market, band, places)

  ranked = closest_first(car, market, band)
  taken = min(places, ranked.size)
  similarity.filtering_keeps_the_ranking(car, market, band, other => not left_out.has(other))
  prove every i in 0..taken { not left_out.has(ranked[i]) }
  prove ranked == ranked[..taken] + ranked[taken..]
  prove left_out.remaining(ranked[..taken]) == ranked[..taken]
  prove left_out.remaining(ranked) == ranked[..taken] + left_out.remaining(ranked[taken..])
}

proof fn candidates_suffice(car: Car, market: [Car], left_out: LeftOut, looks_further: Bool) {
  spec similar = market.filter(other => is_candidate(car, other, looks_further))
  claim comparables(car, left_out.remaining(similar), looks_further)
    == comparables(car, left_out.remaining(market), looks_further)
  claim passed_over(car, similar, left_out, looks_further)
    == passed_over(car, market, left_out, looks_further)

  band_is_among_candidates(car, market, left_out, looks_further, :near)
  places = further_places(car, left_out.remaining(market), looks_further)
  prove further_places(car, left_out.remaining(similar), looks_further) == places
  prove closest_first(car, similar, :near) == closest_first(car, market, :near)
  if looks_further {
    band_is_among_candidates(car, market, left_out, looks_further, :further)
    prove closest_first(car, similar, :further) == closest_first(car, market, :further)
    near = first_left_out(closest_first(car, market, :near), left_out, 12)
    further = first_left_out(closest_first(car, market, :further), left_out, places)
    merges_alike(car, market, other => is_candidate(car, other, looks_further), near, further)
  }
}

proof fn merges_alike(car: Car, market: [Car], keep: fn(Car) -> Bool, near: [Car], further: [Car]) {
  require near.all(keep) and further.all(keep)
  claim merged(car, market.filter(keep), near, further) == merged(car, market, near, further)

  narrowing(market, keep, other => near.has(other) or further.has(other))
}

proof fn band_is_among_candidates(
  car: Car,
  market: [Car],
  left_out: LeftOut,
  looks_further: Bool,
  band: Band,
) {
  require band is :near or looks_further

  spec similar = market.filter(other => is_candidate(car, other, looks_further))
  claim similar.filter(other => is_in_band(car, other, band))
    == market.filter(other => is_in_band(car, other, band))
  claim left_out.remaining(similar).filter(other => is_in_band(car, other, band))
    == left_out.remaining(market).filter(other => is_in_band(car, other, band))

  narrowing(
    market,
    other => is_candidate(car, other, looks_further),
    other => is_in_band(car, other, band),
  )
  filters_in_any_order(
    market,
    other => is_candidate(car, other, looks_further),
    other => not left_out.has(other),
    other => is_in_band(car, other, band),
  )
}

proof fn filters_agree(
  cars: [Car],
  f: fn(Car) -> Bool,
  g: fn(Car) -> Bool,
  narrow: fn(Car) -> Bool,
) {
  require every car in cars { f(car) == g(car) or not narrow(car) }
  claim cars.filter(f).filter(narrow) == cars.filter(g).filter(narrow)

  if cars.size > 0 { filters_agree(cars[..cars.size - 1], f, g, narrow) }
}

proof fn narrowing(cars: [Car], wide: fn(Car) -> Bool, narrow: fn(Car) -> Bool) {
  require every car in cars { wide(car) or not narrow(car) }
  claim cars.filter(wide).filter(narrow) == cars.filter(narrow)

  if cars.size > 0 { narrowing(cars[..cars.size - 1], wide, narrow) }
}

proof fn filters_in_any_order(
  cars: [Car],
  wide: fn(Car) -> Bool,
  keep: fn(Car) -> Bool,
  narrow: fn(Car) -> Bool,
) {
  require every car in cars { wide(car) or not narrow(car) }
  claim cars.filter(wide).filter(keep).filter(narrow) == cars.filter(keep).filter(narrow)

  if cars.size > 0 {
    filters_in_any_order(cars[..cars.size - 1], wide, keep, narrow)
  }
}

proof fn place_after_filter(ranked: [Car], at: Int, left_out: LeftOut, places: Size) {
  require ranked.all_distinct(other => other.id) and 0 <= at < ranked.size

  spec with_it = ranked.filter(other => other == ranked[at] or not left_out.has(other))
  claim with_it[..min(places, with_it.size)].has(ranked[at])
    == (ranked[..at].count(it => not left_out.has(it)) < places)

  ahead = ranked[..at].filter(it => not left_out.has(it))
  prove not ranked[..at].has(ranked[at])
  prove ranked[..at].filter(other => other == ranked[at] or not left_out.has(other)) == ahead
}
