import ./left_out { LeftOut }
import ./made_up
import ./samples { appraise_with, finch, finches }

const seven = finches([7000, 9000, 9500, 10_000, 10_500, 11_000, 16_000])

fn usual_of_first(market: [Car], struck: [Int] = []) -> Int? {
  (try appraise_with(market[0], market, struck).estimate).usual
}

test "the usual price averages the other cars, and leaves out the car's own price" {
  expect usual_of_first(seven) == 11_000
}

test "a struck comparison stays in the list, and stops counting" {
  appraisal = appraise_with(seven[0], seven, [7])
  expect (appraisal.comparisons.size, appraisal.struck_count()) == (6, 1)
  expect appraisal.estimate == Estimate { asking: 7000, usual: 10_000 }
}

test "four comparisons are too few, whether the rest are missing or struck out" {
  expect usual_of_first(seven[..6]) == 10_000
  expect usual_of_first(seven[..5]) is none
  expect usual_of_first(seven, [6, 7]) is none
  expect usual_of_first(seven, [2, 3, 4, 5, 6, 7]) is none
}

test "strikes that are repeated or name other cars do no harm" {
  expect usual_of_first(seven, [7, 1, 7, 99]) == 10_000
}

test "a struck comparison isn't replaced by the thirteenth closest" {
  market = finches(List.filled(13, 10_000)) + [finch(14, miles: 61_000, price: 50_000)]
  expect usual_of_first(market, [2]) == 10_000
}

test "a wreck neither lowers its neighbors' usual price nor looks like a bargain beside them" {
  wreck = Car { ..finch(8, price: 2000), damage: :flood }
  expect usual_of_first(seven + [wreck]) == 11_000
  expect appraise_with(wreck, seven + [wreck]).estimate is none
}

// Returns the ids of car 1's comparisons, and of the listings that are passed over for it.
fn chosen_without(count: Int, singles: [Int]) -> (List<Int>, List<Int>) {
  market = finches(List.filled(count, 10_000))
  found = appraise_with(market[0], market, left_out: LeftOut { singles: Set.of(singles) })
  (found.comparisons.map(other => other.car.id), found.passed_over.map(other => other.id))
}

test "a left-out listing is replaced, and is passed over only if it would get a place back" {
  expect chosen_without(20, [1, 14]) == ([2, 3, 4, 5, 6, 7, 8, 9, 10, 11, 12, 13], [])
  expect chosen_without(20, [3, 14, 16]) == ([2, 4, 5, 6, 7, 8, 9, 10, 11, 12, 13, 15], [3, 14])
  expect chosen_without(4, [4, 2, 3]) == ([], [2, 3, 4])
}

test "leaving out car 374 changes just 18 estimates, and not its own" {
  (market, left_out) = (made_up.listings(), LeftOut { singles: Set.of([374]) })
  changed = market
    .filter(
      car => appraise_with(car, market, left_out: left_out).estimate
        != appraise_with(car, market).estimate
    )
    .map(car => car.id)
  expect changed.size == 18 and changed.has(993) and not changed.has(374)
  expect appraise_with(market[992], market).estimate?.usual == 12_949
}
