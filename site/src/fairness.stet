// What must never happen to a buyer, however the estimate is worked out.
import ./appraisals { appraise }
import ./cars { Car }
import ./left_out { LeftOut }
import ./similarity { comparables, is_comparable }

// A seller can't sway a car's estimate with its own listing, at any price. Nor can a wreck sway a
// sound car's, or a sound car make a wreck look like a bargain.
pub proof fn no_undue_influence(
  car: Car,
  intruder: Car,
  before: [Car],
  after: [Car],
  with_it: [Car],
  without_it: [Car],
  struck: [Int],
  left_out: LeftOut,
) {
  require intruder.id == car.id or intruder.damage.is_serious != car.damage.is_serious
  require with_it == before + [intruder] + after and without_it == before + after
  claim appraise(car, with_it, struck, left_out).estimate
    == appraise(car, without_it, struck, left_out).estimate

  prove with_it.filter(other => is_comparable(car, other))
    == without_it.filter(other => is_comparable(car, other))
}

// A listing that's left out, for either reason, might as well never have been listed.
pub proof fn left_out_has_no_influence(
  car: Car,
  gone: Car,
  before: [Car],
  after: [Car],
  with_it: [Car],
  without_it: [Car],
  struck: [Int],
  left_out: LeftOut,
) {
  require left_out.has(gone)
  require with_it == before + [gone] + after and without_it == before + after
  claim appraise(car, with_it, struck, left_out).estimate
    == appraise(car, without_it, struck, left_out).estimate

  // The estimate depends only on the listings that remain, and those are the same.
  prove left_out.remaining(with_it) == left_out.remaining(without_it)
  prove comparables(car, left_out.remaining(with_it))
    == comparables(car, left_out.remaining(without_it))
}

// Leaving out does nothing else: the estimate is the one that the other listings give by
// themselves.
pub proof fn as_though_never_listed(car: Car, market: [Car], struck: [Int], left_out: LeftOut) {
  claim appraise(car, market, struck, left_out).estimate
    == appraise(car, left_out.remaining(market), struck).estimate

  rest = left_out.remaining(market)
  prove LeftOut {}.remaining(rest) == rest
}

pub proof fn nothing_left_out_changes_nothing(car: Car, market: [Car], struck: [Int]) {
  spec found = appraise(car, market, struck, LeftOut {})
  claim found.comparisons.map(other => other.car) == comparables(car, market)
  claim found.passed_over.is_empty() and not found.is_left_out
}
