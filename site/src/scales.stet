// Where numbers fall on a chart's axis.

const max_steps = 6

// A position is a percentage of the axis, from its left or its bottom. `room` is the percentage
// that the label can fill without touching another.
pub data Tick { position: F64, room: F64, key label: Text }

pub data Scale { low: Int, high: Int, step: Int } where low < high and step >= 1

// Returns a scale with round steps, which has a little room beyond each of the values.
pub fn Scale.covering(values: [Int]) -> Scale {
  claim every value in values { result.low < value < result.high }

  (least, most) = (values.min() else 0, values.max() else 0)
  margin = (most - least) / 12 + 1
  Scale {
    low: least - margin,
    high: most + margin,
    step: round_step((most - least + 2 * margin) / max_steps),
  }
}

// Returns the first of 1, 2, 5, 10, 20 and so on that's at least `wanted`.
fn round_step(wanted: Int) -> Int {
  var power = 1
  while power * 5 < wanted { power *= 10 }
  if power >= wanted { power } else if power * 2 >= wanted { power * 2 } else { power * 5 }
}

pub fn Scale.position(self, value: Int) -> F64 { F64(value - @low) * 100.0 / F64(@high - @low) }

// The pixel that a value falls in, on an axis of this length.
pub fn Scale.pixel(self, value: Int, length: Int) -> Int {
  (value - @low) * length / (@high - @low)
}

pub fn Scale.ticks(self, describe: fn(Int) -> Text) -> List<Tick> {
  var ticks = List<Tick>()
  spacing = @position(@low + @step)
  for n in @low.ceil_div(@step)..=@high.floor_div(@step) {
    // When the odd labels are left out for want of room, the even ones have theirs too.
    room = if n % 2 == 0 { 2.0 * spacing } else { spacing }
    ticks.push(Tick { position: @position(n * @step), room, label: describe(n * @step) })
  }

  ticks
}

test "a scale has a margin and round ticks" {
  scale = Scale.covering([700, -500])
  expect scale == Scale { low: -601, high: 801, step: 500 }
  expect scale.ticks(n => "{n}").map(tick => tick.label) == ["-500", "0", "500"]
  expect scale.position(100) == 50.0
}

expect Scale.covering([4200]).position(4200) == 50.0
