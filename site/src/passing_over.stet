// Which left-out listings a car would otherwise be compared with.
import ./cars { Car }
import ./left_out { LeftOut }
import ./list_lemmas { filter_twice }
import ./similarity {
  Band, closest, closest_first, comparables, distance, further_places, is_in_band, max_comparables,
}

part passing_over_proofs

// Returns the listings that are passed over for this car, closest first.
pub fn passed_over(car: Car, market: [Car], left_out: LeftOut, looks_further: Bool) -> List<Car> {
  claim every other in result { left_out.has(other) }
  claim every j in 0..result.size {
    every i in 0..j { similarity.is_preferred(car, result[i], result[j], market) }
  }

  near = first_left_out(closest_first(car, market, :near), left_out, max_comparables)
  places = further_places(car, left_out.remaining(market), looks_further)
  if places == 0 { return near }
  further = first_left_out(closest_first(car, market, :further), left_out, places)
  merged(car, market, near, further)
}

// A listing that misses one limit can be closer than one that only just meets both.
fn merged(car: Car, market: [Car], near: [Car], further: [Car]) -> List<Car> {
  claim every other in market { result.has(other) == (near.has(other) or further.has(other)) }
  claim every other in result { market.has(other) }
  claim every j in 0..result.size {
    every i in 0..j { similarity.is_preferred(car, result[i], result[j], market) }
  }

  var cars = market.filter(other => near.has(other) or further.has(other))
  cars.sort_by(other => distance(car, other))
  cars
}

// Returns the left-out cars that come before the last place is taken.
fn first_left_out(ranked: [Car], left_out: LeftOut, places: Size) -> List<Car> {
  claim any end in 0..=ranked.size { result == ranked[..end].filter(other => left_out.has(other)) }
  claim every other in result { ranked.has(other) and left_out.has(other) }
  claim if places == 0 { result.is_empty() }
  claim if ranked.all_distinct(other => other.id) {
    every i, other in ranked {
      result.has(other)
        == (left_out.has(other) and ranked[..i].count(it => not left_out.has(it)) < places)
    }
  }

  var passed = List<Car>(), places_taken = 0
  for at, other in ranked {
    invariant places_taken == ranked[..at].count(it => not left_out.has(it))
      and places_taken <= places
    invariant passed == ranked[..at].filter(it => left_out.has(it))
    invariant every i in 0..at { ranked[..i].count(it => not left_out.has(it)) < places }

    if places_taken == places { break }
    if left_out.has(other) { passed.push(other) } else { places_taken += 1 }
  }

  passed
}
