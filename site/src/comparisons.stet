// How comparable cars' prices are adjusted and averaged.
import ./cars { Car }
import ./similarity { is_comparable }

// The rates are fixed. If they were fitted to the market, a car's own price and those of damaged
// cars would find their way into every estimate.
pub const percent_per_year = 7
pub const percent_per_10k_miles = 3

pub type AdjustedPrice = Int where it >= 1

// A comparable car, with the dollars that bring its price to the year and the mileage of the car
// that's being appraised.
pub type Comparison {
  pub readonly car: Car,
  pub readonly for_year: Int,
  pub readonly for_miles: Int,
  pub readonly adjusted: AdjustedPrice,
  pub readonly is_struck: Bool,
}

// True if the price was moved by 7% for each year and 3% for each 10,000 miles between the two
// cars. The rates are spelled out, so that a slip in a constant can't change them too.
pub spec fn Comparison.is_adjusted_to(self, car: Car) -> Bool {
  drops_cents(@for_year, @car.price * (car.year - @car.year) * 7, 100)
    and drops_cents(@for_miles, @car.price * (@car.miles - car.miles) * 3, 1_000_000)
    and @adjusted == @car.price + @for_year + @for_miles
}

// True if `dollars` is `exact / per_dollar`, rounded toward zero.
spec fn drops_cents(dollars: Int, exact: Int, per_dollar: Int) -> Bool {
  dropped = exact - dollars * per_dollar
  if exact >= 0 { 0 <= dropped < per_dollar } else { -per_dollar < dropped <= 0 }
}

pub fn compare(car: Car, other: Car, is_struck: Bool) -> Comparison {
  require is_comparable(car, other)

  claim result.car == other and result.is_struck == is_struck
  claim result.is_adjusted_to(car)
  claim result.adjusted == other.price + result.for_year + result.for_miles

  // An older or more worn car is never marked down, and a newer or less worn one never up.
  claim if other.year <= car.year { result.for_year >= 0 }
  claim if other.year >= car.year { result.for_year <= 0 }
  claim if other.miles >= car.miles { result.for_miles >= 0 }
  claim if other.miles <= car.miles { result.for_miles <= 0 }

  // No price is moved by more than 30%.
  claim other.price * 70 <= result.adjusted * 100 <= other.price * 130

  for_year = other.price * (car.year - other.year) * percent_per_year / 100
  for_miles = other.price * (other.miles - car.miles) * percent_per_10k_miles / (100 * 10_000)
  adjusted = other.price + for_year + for_miles
  Comparison { car: other, for_year, for_miles, adjusted, is_struck }
}

// The mean, to the nearest dollar. Half a dollar goes up.
pub fn average(prices: [Int]) -> Int {
  require not prices.is_empty() and prices.all(price => price >= 1)
  claim result >= 1
  claim -prices.size < 2 * (result * prices.size - prices.sum()) <= prices.size
  claim any price in prices { price >= result }
  claim any price in prices { price <= result }

  (prices.sum() + prices.size / 2) / prices.size
}
