// How comparable cars' prices are adjusted and averaged.
import ./cars { Car, Trim }
import ./similarity { is_in_band }

// The rates are fixed. If they were fitted to the market, a car's own price and those of damaged
// cars would find their way into every estimate.
pub const percent_per_year = 7
pub const percent_per_10k_miles = 3
pub const percent_per_trim_level = 5

pub type AdjustedPrice = Int where it >= 1

// A comparable car, with the dollars that bring its price to the year, the mileage and the trim of
// the car that's being appraised.
pub type Comparison {
  pub readonly car: Car,
  pub readonly for_year: Int,
  pub readonly for_miles: Int,
  pub readonly for_trim: Int,
  pub readonly adjusted: AdjustedPrice,
  pub readonly is_struck: Bool,
  pub readonly is_further: Bool,
}

// True if the price was moved by 7% for each year, 3% for each 10,000 miles and 5% for each level
// of trim between the two cars. The rates and the levels are spelled out, so that a slip in a
// constant or in Trim's order can't change them too.
pub spec fn Comparison.is_adjusted_to(self, car: Car) -> Bool {
  drops_cents(@for_year, @car.price * (car.year - @car.year) * 7, 100)
    and drops_cents(@for_miles, @car.price * (@car.miles - car.miles) * 3, 1_000_000)
    and drops_cents(@for_trim, @car.price * (level(car.trim) - level(@car.trim)) * 5, 100)
    and @adjusted == @car.price + @for_year + @for_miles + @for_trim
}

spec fn level(trim: Trim) -> Int {
  match trim {
    :base => 0
    :comfort => 1
    :premium => 2
  }
}

// True if `dollars` is `exact / per_dollar`, rounded toward zero.
spec fn drops_cents(dollars: Int, exact: Int, per_dollar: Int) -> Bool {
  dropped = exact - dollars * per_dollar
  if exact >= 0 { 0 <= dropped < per_dollar } else { -per_dollar < dropped <= 0 }
}

pub fn compare(car: Car, other: Car, is_struck: Bool) -> Comparison {
  require is_in_band(car, other, :near) or is_in_band(car, other, :further)

  claim result.car == other and result.is_struck == is_struck
  claim result.is_further == not is_in_band(car, other, :near)
  claim result.is_adjusted_to(car)

  // An older or more worn car is never marked down, and a newer or less worn one never up.
  claim if other.year <= car.year { result.for_year >= 0 }
  claim if other.year >= car.year { result.for_year <= 0 }
  claim if other.miles >= car.miles { result.for_miles >= 0 }
  claim if other.miles <= car.miles { result.for_miles <= 0 }

  // A plainer car is always marked up, a better equipped one down, and no other is moved for trim.
  claim (result.for_trim > 0) == (level(other.trim) < level(car.trim))
  claim (result.for_trim < 0) == (level(other.trim) > level(car.trim))

  // No price is moved by more than 40%, nor by more than 30% for its year and mileage. For one
  // that's further away, those are 56% and 46%.
  spec moved = (result.adjusted - other.price).abs()
  spec for_wear = (result.for_year + result.for_miles).abs()
  claim if result.is_further {
    moved * 100 <= other.price * 56 and for_wear * 100 <= other.price * 46
  } else {
    moved * 100 <= other.price * 40 and for_wear * 100 <= other.price * 30
  }

  for_year = other.price * (car.year - other.year) * percent_per_year / 100
  for_miles = other.price * (other.miles - car.miles) * percent_per_10k_miles / (100 * 10_000)
  for_trim = other.price * (Int(car.trim) - Int(other.trim)) * percent_per_trim_level / 100
  adjusted = other.price + for_year + for_miles + for_trim
  is_further = is_in_band(car, other, :further)
  Comparison { car: other, for_year, for_miles, for_trim, adjusted, is_struck, is_further }
}

// The mean, to the nearest dollar. Half a dollar goes up.
pub fn average(prices: [Int]) -> Int {
  require not prices.is_empty() and prices.all(price => price >= 1)
  claim result >= 1
  claim -prices.size < 2 * (result * prices.size - prices.sum()) <= prices.size
  claim any price in prices { price >= result }
  claim any price in prices { price <= result }

  (prices.sum() + prices.size / 2) / prices.size
}
