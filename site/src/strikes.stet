// The comparisons that the buyer has struck out.
import json { Json }
import ./cars { Car }
import ./comparisons { Comparison }

// A strike is about one pair. The other car still counts toward every other car's estimate.
pub data Strike { car_id: Int, other_id: Int }

// These are the names that buyers' browsers have saved.
pub Strike is Json {
  car_id as "car"
  other_id as "other"
}

pub data Strikes { pairs: List<Strike> = [] }
pub Strikes is Json

// Returns the ids that are struck out of this car's comparisons.
pub fn Strikes.for_car(self, car_id: Int) -> List<Int> {
  claim every other_id: Int {
    result.has(other_id) == @pairs.has(Strike { car_id, other_id })
  }

  @pairs.filter(strike => strike.car_id == car_id).map(strike => strike.other_id)
}

pub fn Strikes.set(edit self, strike: Strike, is_struck: Bool) {
  claim @pairs.has(strike) == is_struck
  claim every pair: Strike { pair == strike or @pairs.has(pair) == (old @pairs).has(pair) }

  @pairs.retain(pair => pair != strike)
  if is_struck { @pairs.push(strike) }
}

// Strikes out or restores one of a car's comparisons, going by how the buyer saw it.
pub fn Strikes.toggle(edit self, car: Car, other: Comparison) {
  spec pressed = Strike { car_id: car.id, other_id: other.car.id }
  claim @pairs.has(pressed) != other.is_struck
  claim every pair: Strike {
    pair == pressed or @pairs.has(pair) == (old @pairs).has(pair)
  }

  @set(Strike { car_id: car.id, other_id: other.car.id }, not other.is_struck)
}

pub fn Strikes.restore_all(edit self, car_id: Int) {
  claim every pair: Strike {
    @pairs.has(pair) == (pair.car_id != car_id and (old @pairs).has(pair))
  }

  @pairs.retain(pair => pair.car_id != car_id)
}
