// Which cars a car is compared with.
import ./cars { Car }

pub const max_years_apart = 3
pub const max_miles_apart = 30_000
pub const max_comparables = 12

// In ranking likeness, a year counts for as much as a year's usual driving.
const miles_per_year = 12_000

pub fn is_comparable(car: Car, other: Car) -> Bool {
  // The claims spell out README.md's numbers, so that a slip in a constant can't change both.
  claim result
    == (other.id != car.id
      and other.model == car.model
      and (other.damage is :structural | :flood) == (car.damage is :structural | :flood)
      and car.year - 3 <= other.year <= car.year + 3
      and car.miles - 30_000 <= other.miles <= car.miles + 30_000)

  other.model == car.model
    and other.id != car.id
    and other.damage.is_serious == car.damage.is_serious
    and (other.year - car.year).abs() <= max_years_apart
    and (other.miles - car.miles).abs() <= max_miles_apart
}

fn distance(car: Car, other: Car) -> Int {
  spec years = max(car.year, other.year) - min(car.year, other.year)
  claim result == 12_000 * years + max(car.miles, other.miles) - min(car.miles, other.miles)

  (other.year - car.year).abs() * miles_per_year + (other.miles - car.miles).abs()
}

// Returns the cars that are most like this one, closest first. Ties keep the market's order.
pub fn comparables(car: Car, market: [Car]) -> List<Car> {
  claim every other in result { market.has(other) and is_comparable(car, other) }
  claim result.size == min(12, market.count(other => is_comparable(car, other)))
  claim every i in 1..result.size { distance(car, result[i - 1]) <= distance(car, result[i]) }

  // No car is passed over for one that's less alike.
  claim every other in market {
    if is_comparable(car, other) and not result.has(other) {
      every chosen in result { distance(car, chosen) <= distance(car, other) }
    }
  }

  // No listing counts twice.
  claim if market.all_distinct(other => other.id) { result.all_distinct(other => other.id) }

  // Of two that are as alike, the earlier listing comes first, and it gets the last place.
  claim every j in 0..result.size {
    every i in 0..j { is_preferred(car, result[i], result[j], market) }
  }

  claim every other in market {
    if is_comparable(car, other) and not result.has(other) {
      every chosen in result { is_preferred(car, chosen, other, market) }
    }
  }

  var similar = closest_first(car, market)
  similar.truncate(max_comparables)
  similar
}

// Returns every car that's comparable, however many there are.
pub fn closest_first(car: Car, market: [Car]) -> List<Car> {
  claim is_permutation(result, market.filter(other => is_comparable(car, other)))
  claim if market.all_distinct(other => other.id) { result.all_distinct(other => other.id) }
  claim every j in 0..result.size {
    every i in 0..j { is_preferred(car, result[i], result[j], market) }
  }

  var similar = market.filter(other => is_comparable(car, other))
  similar.sort_by(other => distance(car, other))
  similar
}

spec fn is_preferred(car: Car, first: Car, second: Car, market: [Car]) -> Bool {
  distance(car, first) < distance(car, second)
    or (distance(car, first) == distance(car, second) and appears_before(market, first, second))
}

// Taking listings out of the market leaves the rest in the same order of likeness.
pub proof fn filtering_keeps_the_ranking(car: Car, market: [Car], keep: fn(Car) -> Bool) {
  require market.all_distinct(other => other.id)
  claim closest_first(car, market.filter(keep)) == closest_first(car, market).filter(keep)

  ranked = closest_first(car, market)
  (a, b) = (closest_first(car, market.filter(keep)), ranked.filter(keep))
  prove every j in 0..a.size {
    every i in 0..j { is_preferred(car, a[i], a[j], market) }
  }

  prove every j in 0..b.size {
    every i in 0..j { is_preferred(car, b[i], b[j], market) }
  }

  prove every other in a { b.has(other) }
  prove every other in b { a.has(other) }
  same_members_sorted(a, b, (first, second) => is_preferred(car, first, second, market))
}
