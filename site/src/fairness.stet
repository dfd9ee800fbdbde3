// What must never happen to a buyer, however the estimate is worked out.
import ./appraisals { appraise }
import ./cars { Car }
import ./similarity { comparables, is_comparable }

// A seller can't sway a car's estimate with its own listing, at any price. Nor can a wreck sway a
// sound car's, or a sound car make a wreck look like a bargain.
pub proof fn no_undue_influence(
  car: Car,
  intruder: Car,
  before: [Car],
  after: [Car],
  with_it: [Car],
  without_it: [Car],
  struck: [Int],
) {
  require intruder.id == car.id or intruder.damage.is_serious != car.damage.is_serious
  require with_it == before + [intruder] + after and without_it == before + after
  claim appraise(car, with_it, struck).estimate == appraise(car, without_it, struck).estimate

  prove with_it.filter(other => is_comparable(car, other))
    == without_it.filter(other => is_comparable(car, other))
  prove comparables(car, with_it) == comparables(car, without_it)
}
