// The bars above a limit's slider.

pub type Step = Int where it >= 1

// A slider stops at `step`, twice that, and so on. Its last stop means that there's no limit.
pub data Stops { step: Step, count: Step }

pub fn Stops.last(self) -> Int { @step * @count }

// Returns how many more amounts each stop lets in than the one before it.
pub fn Stops.tally(self, amounts: [Int]) -> List<Int> {
  var counts = List.filled(@count, 0)
  for amount in amounts { counts[amount.ceil_div(@step).clamp(1, @count) - 1] += 1 }
  counts
}

expect Stops { step: 10, count: 3 }.tally([0, 1, 10, 11, 21, 999]) == [3, 1, 2]
expect Stops { step: 10, count: 3 }.tally([]) == [0, 0, 0]
