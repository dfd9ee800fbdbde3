// The cars for which the buyer has chosen to look further.
import json { Json }

pub data LookedFurther { car_ids: Set<Int> = Set() }

// This is the name that buyers' browsers have saved.
pub LookedFurther is Json { car_ids as "cars" }

pub fn LookedFurther.has(self, car_id: Int) -> Bool { @car_ids.has(car_id) }

pub fn LookedFurther.set(edit self, car_id: Int, looks_further: Bool) {
  claim @has(car_id) == looks_further
  claim every id: Int { id == car_id or @has(id) == (old self).has(id) }

  if looks_further { @car_ids.add(car_id) } else { @car_ids.swap_remove(car_id) }
}
