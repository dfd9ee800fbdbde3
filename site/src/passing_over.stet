// Which cars a car is compared with once some are left out, and which of those it passes over.
import ./cars { Car }
import ./left_out { LeftOut }
import ./similarity {
  closest_first, comparables, distance, further_places, is_comparable, max_comparables,
}

// Returns the cars to compare with, and those that are passed over.
pub fn choose(
  car: Car,
  market: [Car],
  left_out: LeftOut,
  looks_further: Bool,
) -> (List<Car>, List<Car>) {
  claim result.0 == comparables(car, left_out.remaining(market), looks_further)
  claim result.1 == passed_over(car, market, left_out, looks_further)

  // The market is read only once, since this runs for every car in it.
  similar = market.filter(other => is_candidate(car, other, looks_further))
  (
    comparables(car, left_out.remaining(similar), looks_further),
    passed_over(car, similar, left_out, looks_further),
  )
}

fn is_candidate(car: Car, other: Car, looks_further: Bool) -> Bool {
  is_comparable(car, other) or (looks_further and is_comparable(car, other, :further))
}

// Returns the listings that are passed over for this car, closest first.
pub fn passed_over(car: Car, market: [Car], left_out: LeftOut, looks_further: Bool) -> List<Car> {
  claim every other in result { left_out.has(other) }
  claim every j in 0..result.size {
    every i in 0..j { similarity.is_preferred(car, result[i], result[j], market) }
  }

  near = first_left_out(closest_first(car, market, :near), left_out, max_comparables)
  places = further_places(car, left_out.remaining(market), looks_further)
  if places == 0 { return near }
  further = first_left_out(closest_first(car, market, :further), left_out, places)

  // One that misses a single limit can be closer than one that only just meets both.
  var passed = market.filter(other => near.has(other) or further.has(other))
  passed.sort_by(other => distance(car, other))
  passed
}

// Returns the left-out cars that come before the last place is taken.
fn first_left_out(ranked: [Car], left_out: LeftOut, places: Size) -> List<Car> {
  claim any end in 0..=ranked.size { result == ranked[..end].filter(other => left_out.has(other)) }
  claim every other in result { ranked.has(other) and left_out.has(other) }
  claim if ranked.all_distinct(other => other.id) {
    every i, other in ranked {
      result.has(other)
        == (left_out.has(other) and ranked[..i].count(it => not left_out.has(it)) < places)
    }
  }

  var passed = List<Car>(), places_taken = 0
  for at, other in ranked {
    invariant places_taken == ranked[..at].count(it => not left_out.has(it))
      and places_taken <= places
    invariant passed == ranked[..at].filter(it => left_out.has(it))
    invariant every i in 0..at { ranked[..i].count(it => not left_out.has(it)) < places }

    if places_taken == places { break }
    if left_out.has(other) { passed.push(other) } else { places_taken += 1 }
  }

  passed
}

// A listing is passed over just when it's left out, and would be among the car's comparisons were
// it alone brought back.
pub proof fn passed_over_would_return(
  car: Car,
  back: Car,
  market: [Car],
  left_out: LeftOut,
  looks_further: Bool,
) {
  require market.all_distinct(other => other.id)

  spec with_it = market.filter(other => other == back or not left_out.has(other))
  claim passed_over(car, market, left_out, looks_further).has(back)
    == (left_out.has(back) and comparables(car, with_it, looks_further).has(back))

  ranked = closest_first(car, market, :near)
  similarity.filtering_keeps_the_ranking(
    car,
    market,
    :near,
    other => other == back or not left_out.has(other),
  )
  if ranked.find(back) is some(at) { place_after_filter(ranked, at, left_out, 12) }
}

// Leaving out never changes a car's comparisons without its screen listing something.
pub proof fn no_silent_change(car: Car, market: [Car], left_out: LeftOut, looks_further: Bool) {
  require market.all_distinct(other => other.id)
    and passed_over(car, market, left_out, looks_further).is_empty()
  claim comparables(car, left_out.remaining(market), looks_further)
    == comparables(car, market, looks_further)

  ranked = closest_first(car, market, :near)
  places = min(12, ranked.size)
  similarity.filtering_keeps_the_ranking(car, market, :near, other => not left_out.has(other))
  prove every i in 0..places { not left_out.has(ranked[i]) }
  prove ranked == ranked[..places] + ranked[places..]
  prove left_out.remaining(ranked[..places]) == ranked[..places]
  prove left_out.remaining(ranked) == ranked[..places] + left_out.remaining(ranked[places..])
}

proof fn filters_in_any_order(cars: [Car], f: fn(Car) -> Bool, g: fn(Car) -> Bool) {
  claim cars.filter(f).filter(g).filter(f) == cars.filter(g).filter(f)

  if cars.size > 0 { filters_in_any_order(cars[..cars.size - 1], f, g) }
}

proof fn place_after_filter(ranked: [Car], at: Int, left_out: LeftOut, places: Size) {
  require ranked.all_distinct(other => other.id) and 0 <= at < ranked.size

  spec with_it = ranked.filter(other => other == ranked[at] or not left_out.has(other))
  claim with_it[..min(places, with_it.size)].has(ranked[at])
    == (ranked[..at].count(it => not left_out.has(it)) < places)

  ahead = ranked[..at].filter(it => not left_out.has(it))
  behind = ranked[at + 1..].filter(other => other == ranked[at] or not left_out.has(other))
  prove ranked == ranked[..at] + [ranked[at]] + ranked[at + 1..]
  prove not ranked[..at].has(ranked[at])
  prove ranked[..at].filter(other => other == ranked[at] or not left_out.has(other)) == ahead
  prove with_it == ahead + [ranked[at]] + behind
}
