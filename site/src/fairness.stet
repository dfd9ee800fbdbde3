// What must never happen to a buyer, however the estimate is worked out.
import ./appraisals { appraise }
import ./cars { Car }
import ./choices { Choices }
import ./left_out { LeftOut }
import ./similarity { Band, comparables, is_in_band }

// A seller can't sway a car's estimate with its own listing, at any price. Nor can a wreck sway a
// sound car's, or a sound car make a wreck look like a bargain.
pub proof fn no_undue_influence(
  car: Car,
  intruder: Car,
  before: [Car],
  after: [Car],
  with_it: [Car],
  without_it: [Car],
  choices: Choices,
) {
  require intruder.id == car.id or intruder.damage.is_serious != car.damage.is_serious
  require with_it == before + [intruder] + after and without_it == before + after
  claim appraise(car, with_it, choices).estimate == appraise(car, without_it, choices).estimate

  (left_out, looks_further) = (choices.left_out, choices.looked_further.has(car.id))
  (rest_with, rest_without) = (left_out.remaining(with_it), left_out.remaining(without_it))
  prove every band: Band {
    rest_with.filter(other => is_in_band(car, other, band))
      == rest_without.filter(other => is_in_band(car, other, band))
  }

  prove comparables(car, rest_with, looks_further) == comparables(car, rest_without, looks_further)
}

// A listing that's left out, for either reason, might as well never have been listed.
pub proof fn left_out_has_no_influence(
  car: Car,
  gone: Car,
  before: [Car],
  after: [Car],
  with_it: [Car],
  without_it: [Car],
  choices: Choices,
) {
  require choices.left_out.has(gone)
  require with_it == before + [gone] + after and without_it == before + after
  claim appraise(car, with_it, choices).estimate == appraise(car, without_it, choices).estimate

  (left_out, looks_further) = (choices.left_out, choices.looked_further.has(car.id))

  // The estimate depends only on the listings that remain, and those are the same.
  prove left_out.remaining(with_it) == left_out.remaining(without_it)
  prove comparables(car, left_out.remaining(with_it), looks_further)
    == comparables(car, left_out.remaining(without_it), looks_further)
}

// Leaving out does nothing else: the estimate is the one that the other listings give by
// themselves.
pub proof fn as_though_never_listed(car: Car, market: [Car], choices: Choices) {
  spec rest = choices.left_out.remaining(market)
  claim appraise(car, market, choices).estimate
    == appraise(car, rest, Choices { ..choices, left_out: LeftOut {} }).estimate

  prove LeftOut {}.remaining(rest) == rest
}

pub proof fn nothing_left_out_changes_nothing(car: Car, market: [Car], choices: Choices) {
  spec found = appraise(car, market, Choices { ..choices, left_out: LeftOut {} })
  claim found.comparisons.map(other => other.car)
    == comparables(car, market, choices.looked_further.has(car.id))
  claim found.passed_over.is_empty() and not found.is_left_out

  prove every other: Car { not LeftOut {}.has(other) }
  prove LeftOut {}.remaining(market) == market
  if found.passed_over.first() is some(first) { prove LeftOut {}.has(first) }
}
