// A car's usual price, together with the comparisons behind it.
import ./cars { Car }
import ./choices { Choices }
import ./comparisons { Comparison, average, compare }
import ./passing_over
import ./selection
import ./similarity { comparables, is_in_band, min_comparisons }
import ./strikes { Strike }
import ./verdicts { Estimate }

// Only this file can make an Appraisal, so these claims hold for each one that the page shows.
pub type Appraisal {
  pub readonly car: Car,
  pub readonly comparisons: List<Comparison>,
  pub readonly estimate: Estimate?,
  pub readonly passed_over: List<Car>,
  pub readonly is_left_out: Bool,  // Whether this car is left out of other cars' comparisons.
}
  // A car is never among its own comparisons.
  claim every other in @comparisons { other.car.id != @car.id }
  // Cars with serious damage are compared only with each other.
  claim every other in @comparisons {
    (other.car.damage is :structural | :flood) == (@car.damage is :structural | :flood)
  }
  // A comparison is marked as further away just when it's outside the usual limits.
  claim every other in @comparisons { other.is_further == not is_in_band(@car, other.car, :near) }
  // Each price is adjusted to this car's year, mileage and trim.
  claim every other in @comparisons { other.is_adjusted_to(@car) }
  // There's no verdict with too few comparisons, and there's always one with enough.
  claim (@estimate is none) == (@comparisons.count(other => not other.is_struck) < 5)
  // The estimate comes from just the comparisons that aren't struck out.
  claim is_estimate_from(@estimate, @car, @comparisons.filter(other => not other.is_struck))

// Fewer than five comparisons give no estimate. Otherwise the usual price is the mean of their
// adjusted prices, to the nearest dollar, and half a dollar goes up.
spec fn is_estimate_from(estimate: Estimate?, car: Car, kept: [Comparison]) -> Bool {
  found = estimate else return kept.size < 5
  twice_over = 2 * (found.usual * kept.size - kept.sum(other => other.adjusted))
  kept.size >= 5 and found.asking == car.price and -kept.size < twice_over <= kept.size
}

// A comparison that's struck out isn't replaced, since the next car in line would be less alike
// than any of them. One that's left out is.
pub fn appraise(car: Car, market: [Car], choices: Choices) -> Appraisal {
  spec left_out = choices.left_out
  spec is_looking = choices.looked_further.has(car.id)
  claim result.car == car and result.is_left_out == left_out.has(car)
  claim result.comparisons.map(other => other.car)
    == comparables(car, left_out.remaining(market), is_looking)
  claim every other in result.comparisons { not left_out.has(other.car) }
  claim result.passed_over == passing_over.passed_over(car, market, left_out, is_looking)
  claim every other in result.comparisons {
    other.is_struck == choices.strikes.pairs.has(Strike { car_id: car.id, other_id: other.car.id })
  }

  // No car is called a bargain unless a comparison that counts is dearer, or dear unless one is
  // cheaper.
  claim if result.estimate?.verdict() is some(:great | :good) {
    any other in result.comparisons { not other.is_struck and other.adjusted > car.price }
  }

  claim if result.estimate?.verdict() is some(:high | :steep) {
    any other in result.comparisons { not other.is_struck and other.adjusted < car.price }
  }

  (struck, looks_further) = (choices.strikes.for_car(car.id), choices.looked_further.has(car.id))
  (chosen, passed_over) = selection.select(car, market, choices.left_out, looks_further)
  compared = chosen.map(other => compare(car, other, struck.has(other.id)))
  Appraisal {
    car,
    estimate: estimate_from(car, prices_that_count(compared)),
    comparisons: compared,
    passed_over,
    is_left_out: choices.left_out.has(car),
  }
}

fn prices_that_count(compared: [Comparison]) -> List<Int> {
  claim result.size == compared.count(other => not other.is_struck)
  claim result.sum() == compared.filter(other => not other.is_struck).sum(other => other.adjusted)
  claim every price in result { price >= 1 }
  claim every price in result {
    any other in compared { not other.is_struck and other.adjusted == price }
  }

  compared.filter(other => not other.is_struck).map(other => other.adjusted)
}

fn estimate_from(car: Car, prices: [Int]) -> Estimate? {
  if prices.size < min_comparisons { return none }
  Estimate { asking: car.price, usual: average(prices) }
}

// The adjusted prices of the comparisons that aren't struck out.
pub fn Appraisal.prices(self) -> List<Int> { prices_that_count(@comparisons) }

pub fn Appraisal.before_strikes(self) -> Estimate? {
  claim is_estimate_from(result, @car, @comparisons)

  estimate_from(@car, @comparisons.map(other => other.adjusted))
}

// What the estimate would be if this comparison were struck out, or restored if it has been.
pub fn Appraisal.if_toggled(self, id: Int) -> Estimate? {
  spec would_count = @comparisons.filter(other => if other.car.id == id {
    other.is_struck
  } else {
    not other.is_struck
  })

  claim is_estimate_from(result, @car, would_count)

  kept = @comparisons.filter(other => other.is_struck == (other.car.id == id))
  estimate_from(@car, kept.map(other => other.adjusted))
}

pub fn Appraisal.struck_count(self) -> Int { @comparisons.count(other => other.is_struck) }

// Struck comparisons count here, and those that are further away don't.
pub fn Appraisal.can_look_further(self) -> Bool {
  @comparisons.count(other => not other.is_further) < min_comparisons
}

pub fn Appraisal.has_further_rows(self) -> Bool { @comparisons.any(other => other.is_further) }
