import ./cars { Price }
import ./samples { appraise_with, finch, finches }
import ./verdicts { Verdict }

// The verdict and the warning for a car at $10,000.
fn judged(prices: [Price], struck: [Int] = []) -> (Verdict?, Text?) {
  appraisal = appraise_with(finch(99), finches(prices), struck)
  (appraisal.estimate?.verdict(), warning(appraisal))
}

test "a great price and an overpriced one are warned of too" {
  expect judged([9000, 9000, 9000, 9000, 30_000]) == (:great, "But 4 of these 5 are cheaper")
  expect judged([11_000, 11_000, 11_000, 1000, 1000]) == (:steep, "But 3 of these 5 cost more")
}

test "an equal price counts, but on neither side, and exactly half isn't enough" {
  low: List<Price> = [10_000, 9999, 9999, 9999, 12_000, 12_000]
  expect judged(low) == (:good, none)
  expect judged(low, [1]) == (:good, "But 3 of these 5 are cheaper")
  high: List<Price> = [10_000, 10_001, 10_001, 10_001, 8000, 8000]
  expect judged(high) == (:high, none)
  expect judged(high, [1]) == (:high, "But 3 of these 5 cost more")
}

test "a fair price has no warning, and nor has a car with no verdict" {
  expect judged([9900, 9900, 9900, 9900, 11_000]) == (:fair, none)
  expect judged([9000, 9000, 9000, 30_000]) == (none, none)
}

test "looking further is told of last, and only if it found a car" {
  market = finches([9000, 9000]) + [finch(3, year: 2016)]
  left_out = LeftOut { singles: Set.of([2]) }
  expect changes(appraise_with(finch(99), market, [3], left_out, looks_further: true))
    == ["you struck out 1", "you left out 1", "you looked further"]
  expect changes(appraise_with(finch(99), market[..2], [3], looks_further: true)) == []
}
