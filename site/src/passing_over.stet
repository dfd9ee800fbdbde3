// Which cars a car is compared with once some are left out, and which of those it passes over.
import ./cars { Car }
import ./left_out { LeftOut }
import ./similarity { closest_first, comparables, is_comparable, max_comparables }

// Returns the cars to compare with, and those that are passed over.
pub fn choose(car: Car, market: [Car], left_out: LeftOut) -> (List<Car>, List<Car>) {
  claim result.0 == comparables(car, left_out.remaining(market))
  claim result.1 == passed_over(car, market, left_out)

  // The market is read only once, since this runs for every car in it.
  similar = market.filter(other => is_comparable(car, other))
  proof filters_in_any_order(
    market,
    other => is_comparable(car, other),
    other => not left_out.has(other),
  )
  prove left_out.remaining(similar).filter(other => is_comparable(car, other))
    == left_out.remaining(market).filter(other => is_comparable(car, other))
  prove similar.filter(other => is_comparable(car, other)) == similar
  prove closest_first(car, similar) == closest_first(car, market)
  (comparables(car, left_out.remaining(similar)), passed_over(car, similar, left_out))
}

// Returns the listings that are passed over for this car, closest first.
pub fn passed_over(car: Car, market: [Car], left_out: LeftOut) -> List<Car> {
  spec ranked = closest_first(car, market)
  claim any end in 0..=ranked.size { result == ranked[..end].filter(other => left_out.has(other)) }

  first_left_out(closest_first(car, market), left_out)
}

// Returns the left-out cars that come before the last place is taken.
fn first_left_out(ranked: [Car], left_out: LeftOut) -> List<Car> {
  claim any end in 0..=ranked.size { result == ranked[..end].filter(other => left_out.has(other)) }
  claim every other in result { ranked.has(other) and left_out.has(other) }
  claim if ranked.all_distinct(other => other.id) {
    every i, other in ranked {
      result.has(other)
        == (left_out.has(other) and ranked[..i].count(it => not left_out.has(it)) < 12)
    }
  }

  var passed = List<Car>(), places_taken = 0
  for at, other in ranked {
    invariant places_taken == ranked[..at].count(it => not left_out.has(it)) and places_taken <= 12
    invariant passed == ranked[..at].filter(it => left_out.has(it))
    invariant every i in 0..at { ranked[..i].count(it => not left_out.has(it)) < 12 }

    if places_taken == max_comparables { break }
    if left_out.has(other) { passed.push(other) } else { places_taken += 1 }
  }

  passed
}

// A listing is passed over just when it's left out, and would be among the car's comparisons were
// it alone brought back.
pub proof fn passed_over_would_return(car: Car, back: Car, market: [Car], left_out: LeftOut) {
  require market.all_distinct(other => other.id)

  spec with_it = market.filter(other => other == back or not left_out.has(other))
  claim passed_over(car, market, left_out).has(back)
    == (left_out.has(back) and comparables(car, with_it).has(back))

  ranked = closest_first(car, market)
  similarity.filtering_keeps_the_ranking(
    car,
    market,
    other => other == back or not left_out.has(other),
  )
  if ranked.find(back) is some(at) { place_after_filter(ranked, at, left_out) }
}

// Leaving out never changes a car's comparisons without its screen listing something.
pub proof fn no_silent_change(car: Car, market: [Car], left_out: LeftOut) {
  require market.all_distinct(other => other.id) and passed_over(car, market, left_out).is_empty()
  claim comparables(car, left_out.remaining(market)) == comparables(car, market)

  ranked = closest_first(car, market)
  places = min(12, ranked.size)
  similarity.filtering_keeps_the_ranking(car, market, other => not left_out.has(other))
  prove every i in 0..places { not left_out.has(ranked[i]) }
  prove ranked == ranked[..places] + ranked[places..]
  prove left_out.remaining(ranked[..places]) == ranked[..places]
  prove left_out.remaining(ranked) == ranked[..places] + left_out.remaining(ranked[places..])
}

proof fn filters_in_any_order(cars: [Car], f: fn(Car) -> Bool, g: fn(Car) -> Bool) {
  claim cars.filter(f).filter(g).filter(f) == cars.filter(g).filter(f)

  if cars.size > 0 { filters_in_any_order(cars[..cars.size - 1], f, g) }
}

proof fn place_after_filter(ranked: [Car], at: Int, left_out: LeftOut) {
  require ranked.all_distinct(other => other.id) and 0 <= at < ranked.size

  spec with_it = ranked.filter(other => other == ranked[at] or not left_out.has(other))
  claim with_it[..min(12, with_it.size)].has(ranked[at])
    == (ranked[..at].count(it => not left_out.has(it)) < 12)

  ahead = ranked[..at].filter(it => not left_out.has(it))
  behind = ranked[at + 1..].filter(other => other == ranked[at] or not left_out.has(other))
  prove ranked == ranked[..at] + [ranked[at]] + ranked[at + 1..]
  prove not ranked[..at].has(ranked[at])
  prove ranked[..at].filter(other => other == ranked[at] or not left_out.has(other)) == ahead
  prove with_it == ahead + [ranked[at]] + behind
}
