// The state that the screens share.
import storage
import ./appraisals { Appraisal, appraise }
import ./cars { Car }
import ./comparisons { Comparison }
import ./made_up
import ./search
import ./strikes { Strike, Strikes }

live saved_strikes = storage.slot("strikes", Strikes {})

pub live listings = made_up.listings()
pub live appraised = search.appraise_all(@listings, @saved_strikes.value)

pub fn appraisal_of(car: Car) -> Appraisal {
  appraise(car, @listings, @saved_strikes.value.for_car(car.id))
}

// Strikes out or restores a comparison, going by how the buyer saw it.
pub fn toggle(car: Car, other: Comparison) {
  strike = Strike { car: car.id, other: other.car.id }
  is_struck = not other.is_struck
  @saved_strikes.change(it => it.set(strike, is_struck))
}

pub fn restore_all(car: Car) { @saved_strikes.change(it => it.restore_all(car.id)) }
