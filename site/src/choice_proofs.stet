// Proofs of what a buyer can count on when they strike out or restore a comparison, or look
// further. The page calls none of these functions. Each acts out a change of the buyer's choices,
// and is proved to return true for any market, whatever they had chosen before.
import ./appraisals { Appraisal, appraise }
import ./cars { Car }
import ./choices { Choices }
import ./comparisons { Comparison }
import ./looked_further { LookedFurther }
import ./strikes { Strikes }

pub fn gives_what_was_foretold(car: Car, market: [Car], take choices: Choices, at: Int) -> Bool {
  claim result

  before = appraise(car, market, choices)
  pressed = before.comparisons.get(at) else return true
  choices.strikes.toggle(car, pressed)
  after = appraise(car, market, choices)
  proof same_totals(
    before,
    after,
    other => if other.car.id == pressed.car.id { other.is_struck } else { not other.is_struck },
    other => not other.is_struck,
  )
  after.estimate == before.if_toggled(pressed.car.id)
}

// The price "before you struck out" is the one with no strikes, and Restore all brings it back.
pub fn restores_the_first_estimate(car: Car, market: [Car], take choices: Choices) -> Bool {
  claim result

  first = appraise(car, market, Choices { ..choices, strikes: Strikes {} })
  struck = appraise(car, market, choices)
  choices.strikes.restore_all(car.id)
  restored = appraise(car, market, choices)
  proof same_totals(struck, first, _ => true, other => not other.is_struck)
  proof same_totals(restored, first, other => not other.is_struck, other => not other.is_struck)
  struck.before_strikes() == first.estimate and restored.estimate == first.estimate
}

pub fn leaves_other_cars_alone(
  car: Car,
  pressed: Comparison,
  bystander: Car,
  market: [Car],
  take choices: Choices,
) -> Bool {
  require bystander.id != car.id
  claim result

  before = appraise(bystander, market, choices)
  choices.strikes.toggle(car, pressed)
  after = appraise(bystander, market, choices)
  proof same_totals(before, after, other => not other.is_struck, other => not other.is_struck)
  after.estimate == before.estimate
}

// The rows that the car had stay as they were, and any others follow them and are marked.
pub fn looking_further_keeps_every_row(car: Car, market: [Car], choices: Choices) -> Bool {
  claim result

  before = appraise(car, market, with_looking(choices, car, false)).comparisons
  after = appraise(car, market, with_looking(choices, car, true)).comparisons

  after[..before.size] == before
    and before.all(other => not other.is_further)
    and after[before.size..].all(other => other.is_further)
}

pub fn looking_further_leaves_other_cars_alone(
  car: Car,
  looks_further: Bool,
  bystander: Car,
  market: [Car],
  choices: Choices,
) -> Bool {
  require bystander.id != car.id
  claim result

  appraise(bystander, market, with_looking(choices, car, looks_further)).estimate
    == appraise(bystander, market, choices).estimate
}

// Until a buyer looks further, and once they stop, the estimate is the one within the usual limits.
pub fn stopping_restores_the_estimate(car: Car, market: [Car], choices: Choices) -> Bool {
  claim result

  first = appraise(car, market, Choices { ..choices, looked_further: LookedFurther {} })
  stopped = appraise(car, market, with_looking(choices, car, false))
  stopped.estimate == first.estimate and not stopped.has_further_rows()
}

// A car can look further just when it has fewer than five comparisons within the usual limits,
// struck or not. With five, the choice does nothing.
pub fn only_too_few_look_further(car: Car, market: [Car], choices: Choices) -> Bool {
  claim result

  before = appraise(car, market, with_looking(choices, car, false))
  after = appraise(car, market, with_looking(choices, car, true))
  is_short = before.comparisons.size < 5
  spec (xs, ys) = (before.comparisons, after.comparisons)
  prove looking_further_keeps_every_row(car, market, choices)
  prove ys == xs + ys[xs.size..]
  prove xs.count(other => not other.is_further) == xs.size
  prove ys[xs.size..].count(other => not other.is_further) == 0
  prove ys.count(other => not other.is_further) == xs.size
  if not is_short {
    prove ys.size == xs.size
    prove ys == xs
    proof same_totals(before, after, other => not other.is_struck, other => not other.is_struck)
    prove after.estimate == before.estimate
  }

  before.can_look_further() == is_short
    and after.can_look_further() == is_short
    and (is_short or (after.estimate == before.estimate and not after.has_further_rows()))
}

// The choices after a press on this car's "Look further" or "Stop looking further".
fn with_looking(take choices: Choices, car: Car, looks_further: Bool) -> Choices {
  claim result.looked_further.has(car.id) == looks_further

  choices.looked_further.set(car.id, looks_further)
  choices
}

// Two appraisals of a car against the same cars have the same adjusted prices. So picking the same
// places from each gives the same count and the same sum.
proof fn same_totals(
  a: Appraisal,
  b: Appraisal,
  in_a: fn(Comparison) -> Bool,
  in_b: fn(Comparison) -> Bool,
) {
  require a.car == b.car
  require a.comparisons.map(other => other.car) == b.comparisons.map(other => other.car)
  require every i in 0..a.comparisons.size { in_a(a.comparisons[i]) == in_b(b.comparisons[i]) }
  claim a.comparisons.filter(in_a).size == b.comparisons.filter(in_b).size
  claim a.comparisons.filter(in_a).sum(other => other.adjusted)
    == b.comparisons.filter(in_b).sum(other => other.adjusted)

  (xs, ys) = (a.comparisons, b.comparisons)
  prove every i in 0..xs.size { xs[i].adjusted == ys[i].adjusted } by {
    adjusted_alike(xs[i], ys[i], a.car)
  }

  same_picks(xs, ys, in_a, in_b)
}

proof fn adjusted_alike(a: Comparison, b: Comparison, car: Car) {
  require a.car == b.car and a.is_adjusted_to(car) and b.is_adjusted_to(car)
  claim a.adjusted == b.adjusted

  // Only one whole number is left when the cents are dropped.
  prove a.for_year == b.for_year and a.for_miles == b.for_miles and a.for_trim == b.for_trim
}

proof fn same_picks(
  a: [Comparison],
  b: [Comparison],
  in_a: fn(Comparison) -> Bool,
  in_b: fn(Comparison) -> Bool,
) {
  require a.size == b.size
  require every i in 0..a.size { a[i].adjusted == b[i].adjusted and in_a(a[i]) == in_b(b[i]) }
  claim a.filter(in_a).size == b.filter(in_b).size
  claim a.filter(in_a).sum(other => other.adjusted) == b.filter(in_b).sum(other => other.adjusted)

  if a.size > 0 { same_picks(a[..a.size - 1], b[..b.size - 1], in_a, in_b) }
}
