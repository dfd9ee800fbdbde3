// Which listings are like a car, and in what order. selection.stet applies this to the market.
import ./cars { Car }

pub const max_years_apart = 3
pub const max_miles_apart = 30_000
pub const max_comparables = 12
pub const min_comparisons = 5

pub const further_years_apart = 4
pub const further_miles_apart = 60_000
pub const further_table_size = 8

// In ranking likeness, a year counts for as much as a year's usual driving.
const miles_per_year = 12_000

// A listing is `near` a car within the usual limits, and `further` if it's only within the wider
// ones.
pub type Band = near | further

// A listing is in at most one of a car's bands, and one in neither is never compared with it.
pub fn is_in_band(car: Car, other: Car, band: Band) -> Bool {
  // The claims spell out README.md's numbers, so that a slip in a constant can't change both.
  spec is_near = car.year - 3 <= other.year <= car.year + 3
    and car.miles - 30_000 <= other.miles <= car.miles + 30_000
  spec is_in_reach = car.year - 4 <= other.year <= car.year + 4
    and car.miles - 60_000 <= other.miles <= car.miles + 60_000
  claim result
    == (other.id != car.id
      and other.model == car.model
      and (other.damage is :structural | :flood) == (car.damage is :structural | :flood)
      and is_in_reach
      and is_near == (band is :near))

  other.model == car.model
    and other.id != car.id
    and other.damage.is_serious == car.damage.is_serious
    and are_within(car, other, further_years_apart, further_miles_apart)
    and are_within(car, other, max_years_apart, max_miles_apart) == (band is :near)
}

fn are_within(car: Car, other: Car, years: Int, miles: Int) -> Bool {
  (other.year - car.year).abs() <= years and (other.miles - car.miles).abs() <= miles
}

pub fn distance(car: Car, other: Car) -> Int {
  spec years = max(car.year, other.year) - min(car.year, other.year)
  claim result == 12_000 * years + max(car.miles, other.miles) - min(car.miles, other.miles)

  (other.year - car.year).abs() * miles_per_year + (other.miles - car.miles).abs()
}

// Returns the cars to compare this one with, in the order of its table.
pub fn comparables(car: Car, market: [Car], looks_further: Bool = false) -> List<Car> {
  spec usual = closest(car, market, :near, 12)
  claim if looks_further and usual.size < 5 {
    result == usual + closest(car, market, :further, 8 - usual.size)
  } else {
    result == usual
  }

  // No listing counts twice.
  claim if market.all_distinct(other => other.id) { result.all_distinct(other => other.id) }

  near = closest(car, market, :near, max_comparables)
  places = further_places(car, market, looks_further)
  if places == 0 { near } else { near + closest(car, market, :further, places) }
}

// How many rows of a car's table are open to listings that are further away.
pub fn further_places(car: Car, market: [Car], looks_further: Bool) -> Size {
  if not looks_further { return 0 }
  near = market.count(other => is_in_band(car, other, :near))
  if near < min_comparisons { further_table_size - near } else { 0 }
}

// Returns the band's cars that are most like this one, closest first. Ties keep the market's order.
pub fn closest(car: Car, market: [Car], band: Band, places: Size) -> List<Car> {
  claim every other in result { market.has(other) and is_in_band(car, other, band) }
  claim result.size == min(places, market.count(other => is_in_band(car, other, band)))

  // No listing counts twice.
  claim if market.all_distinct(other => other.id) { result.all_distinct(other => other.id) }

  // The closer of two comes first. Of two that are as alike, the earlier listing does.
  claim every j in 0..result.size {
    every i in 0..j { is_preferred(car, result[i], result[j], market) }
  }

  // No car misses a place for one that's less alike, or for one as alike that's listed later.
  claim every other in market {
    if is_in_band(car, other, band) and not result.has(other) {
      every chosen in result { is_preferred(car, chosen, other, market) }
    }
  }

  var similar = closest_first(car, market, band)
  similar.truncate(places)
  similar
}

// Returns every car in the band, however many there are.
pub fn closest_first(car: Car, market: [Car], band: Band) -> List<Car> {
  claim is_permutation(result, market.filter(other => is_in_band(car, other, band)))
  claim if market.all_distinct(other => other.id) { result.all_distinct(other => other.id) }
  claim every j in 0..result.size {
    every i in 0..j { is_preferred(car, result[i], result[j], market) }
  }

  var similar = market.filter(other => is_in_band(car, other, band))
  similar.sort_by(other => distance(car, other))
  similar
}

pub spec fn is_preferred(car: Car, first: Car, second: Car, market: [Car]) -> Bool {
  distance(car, first) < distance(car, second)
    or (distance(car, first) == distance(car, second) and appears_before(market, first, second))
}

// Taking listings out of the market leaves the rest in the same order of likeness.
pub proof fn filtering_keeps_the_ranking(
  car: Car,
  market: [Car],
  band: Band,
  keep: fn(Car) -> Bool,
) {
  require market.all_distinct(other => other.id)
  claim closest_first(car, market.filter(keep), band)
    == closest_first(car, market, band).filter(keep)

  ranked = closest_first(car, market, band)
  (a, b) = (closest_first(car, market.filter(keep), band), ranked.filter(keep))
  prove every j in 0..a.size {
    every i in 0..j { is_preferred(car, a[i], a[j], market) }
  }

  prove every j in 0..b.size {
    every i in 0..j { is_preferred(car, b[i], b[j], market) }
  }

  prove every other in a { b.has(other) }
  prove every other in b { a.has(other) }
  same_members_sorted(a, b, (first, second) => is_preferred(car, first, second, market))
}
