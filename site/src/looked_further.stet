// The cars for which the buyer has chosen to look further.
import json { Json }

pub data LookedFurther { cars: Set<Int> = Set() }
pub LookedFurther is Json

pub fn LookedFurther.has(self, car: Int) -> Bool { @cars.has(car) }

pub fn LookedFurther.set(edit self, car: Int, looks_further: Bool) {
  claim @has(car) == looks_further
  claim every other: Int { other == car or @has(other) == (old self).has(other) }

  if looks_further { @cars.add(car) } else { @cars.swap_remove(car) }
}
