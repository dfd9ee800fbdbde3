// The state that the screens share.
import storage
import ./appraisals { Appraisal, appraise }
import ./cars { Car }
import ./comparisons { Comparison }
import ./made_up
import ./search
import ./strikes { Strikes }

// The area :unsent outlasts a crash. The first release saved to :local, and those strikes stand in
// until the buyer's next press.
live first_release_strikes = storage.slot("strikes", Strikes {})
live saved_strikes = storage.slot("strikes", @first_release_strikes.value, area: :unsent)

pub live listings = made_up.listings()
pub live appraised = search.appraise_all(@listings, @saved_strikes.value)

pub fn appraisal_of(car: Car) -> Appraisal {
  appraise(car, @listings, @saved_strikes.value.for_car(car.id))
}

pub fn toggle(car: Car, other: Comparison) { @saved_strikes.change(it => it.toggle(car, other)) }

pub fn restore_all(car: Car) { @saved_strikes.change(it => it.restore_all(car.id)) }
