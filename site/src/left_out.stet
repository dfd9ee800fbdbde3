// The listings that the buyer has left out of every car's comparisons.
import json { Json }
import ./cars { Car, Remark }

// `singles` has the ids of those that were left out singly, in the order that they were.
pub data LeftOut { remarks: Set<Remark> = Set(), singles: Set<Int> = Set() }
pub LeftOut is Json

pub fn LeftOut.has(self, car: Car) -> Bool {
  // Either reason is enough.
  claim result == (@singles.has(car.id) or any remark in @remarks { car.remark == remark })

  @singles.has(car.id) or @ticked_remark(car) is not none
}

// Returns the car's remark, if that's a reason why it's left out.
pub fn LeftOut.ticked_remark(self, car: Car) -> Remark? {
  remark = try car.remark
  if @remarks.has(remark) { remark } else { none }
}

// The market as it would be if the left-out listings didn't exist.
pub fn LeftOut.remaining(self, market: [Car]) -> List<Car> {
  claim every car in market { result.has(car) == not @has(car) }

  market.filter(car => not @has(car))
}

pub fn LeftOut.set_remark(edit self, remark: Remark, is_left_out: Bool) {
  claim @remarks.has(remark) == is_left_out
  claim every other: Remark {
    other == remark or @remarks.has(other) == (old @remarks).has(other)
  }

  claim identical(@singles, old @singles)

  if is_left_out { @remarks.add(remark) } else { @remarks.swap_remove(remark) }
}

pub fn LeftOut.set_single(edit self, id: Int, is_left_out: Bool) {
  claim @singles.has(id) == is_left_out
  claim every other: Int {
    other == id or @singles.has(other) == (old @singles).has(other)
  }

  claim identical(@remarks, old @remarks)

  if is_left_out { @singles.add(id) } else { @singles.retain(other => other != id) }
}
