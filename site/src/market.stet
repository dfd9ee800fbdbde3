// The state that the screens share.
import storage
import ./appraisals { Appraisal, appraise }
import ./cars { Car, Remark }
import ./choices { Choices }
import ./comparisons { Comparison }
import ./left_out { LeftOut }
import ./looked_further { LookedFurther }
import ./made_up
import ./search
import ./strikes { Strikes }
import ./verdicts { Estimate }

// The area :unsent outlasts a crash. The first release saved to :local, and those strikes stand in
// until the buyer's next press.
live first_release_strikes = storage.slot("strikes", Strikes {})
live saved_strikes = storage.slot("strikes", @first_release_strikes.value, area: :unsent)

// These have slots of their own, so that no change to them can touch a strike.
live saved_left_out = storage.slot("left-out", LeftOut {}, area: :unsent)
live saved_looked_further = storage.slot("looked-further", LookedFurther {}, area: :unsent)

pub live listings = made_up.listings()
pub live left_out = @saved_left_out.value
pub live looked_further = @saved_looked_further.value

live choices = Choices {
  strikes: @saved_strikes.value,
  left_out: @left_out,
  looked_further: @looked_further,
}

pub live appraised = search.appraise_all(@listings, @choices)

pub fn appraisal_of(car: Car) -> Appraisal { appraise(car, @listings, @choices) }

// The car's estimate with nothing left out or struck out.
pub fn untouched_estimate(car: Car) -> Estimate? {
  appraise(car, @listings, Choices { looked_further: @looked_further }).estimate
}

pub fn toggle(car: Car, other: Comparison) { @saved_strikes.change(it => it.toggle(car, other)) }

pub fn restore_all(car: Car) { @saved_strikes.change(it => it.restore_all(car.id)) }

pub fn set_remark(remark: Remark, is_left_out: Bool) {
  @saved_left_out.change(it => it.set_remark(remark, is_left_out))
}

pub fn set_single(car: Car, is_left_out: Bool) {
  @saved_left_out.change(it => it.set_single(car.id, is_left_out))
}

pub fn bring_all_back() { @saved_left_out.set(LeftOut {}) }

pub fn set_looks_further(car: Car, looks_further: Bool) {
  @saved_looked_further.change(it => it.set(car.id, looks_further))
}
