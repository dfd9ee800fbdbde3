// The comparisons that the buyer has struck out.
import json { Json }
import ./cars { Car }
import ./comparisons { Comparison }

// A strike is about one pair. `other` still counts toward every other car's estimate.
pub data Strike { car: Int, other: Int }
pub Strike is Json

pub data Strikes { pairs: List<Strike> = [] }
pub Strikes is Json

// Returns the ids that are struck out of this car's comparisons.
pub fn Strikes.for_car(self, car: Int) -> List<Int> {
  claim every other: Int { result.has(other) == @pairs.has(Strike { car, other }) }

  @pairs.filter(strike => strike.car == car).map(strike => strike.other)
}

pub fn Strikes.set(edit self, strike: Strike, is_struck: Bool) {
  claim @pairs.has(strike) == is_struck
  claim every pair: Strike { pair == strike or @pairs.has(pair) == (old @pairs).has(pair) }

  @pairs.retain(pair => pair != strike)
  if is_struck { @pairs.push(strike) }
}

// Strikes out or restores one of a car's comparisons, going by how the buyer saw it.
pub fn Strikes.toggle(edit self, car: Car, other: Comparison) {
  spec pressed = Strike { car: car.id, other: other.car.id }
  claim @pairs.has(pressed) != other.is_struck
  claim every pair: Strike {
    pair == pressed or @pairs.has(pair) == (old @pairs).has(pair)
  }

  @set(Strike { car: car.id, other: other.car.id }, not other.is_struck)
}

pub fn Strikes.restore_all(edit self, car: Int) {
  claim every pair: Strike {
    @pairs.has(pair) == (pair.car != car and (old @pairs).has(pair))
  }

  @pairs.retain(pair => pair.car != car)
}
