import ./samples { finch }

test "an older car with more miles is marked up, by shares of its own price" {
  other = compare(finch(1), finch(2, year: 2018, miles: 75_000, price: 8000), false)
  expect (other.for_year, other.for_miles, other.adjusted) == (1120, 360, 9480)
}

test "a newer car with fewer miles is marked down" {
  other = compare(finch(1), finch(2, year: 2023, miles: 30_000, price: 20_000), false)
  expect (other.for_year, other.for_miles, other.adjusted) == (-4200, -1800, 14_000)
}

test "each adjustment drops its cents, whether it's up or down" {
  // They'd be $699.93 for the year and $299.97 for the miles.
  older = compare(finch(1), finch(2, year: 2019, miles: 70_000, price: 9999), false)
  expect (older.for_year, older.for_miles, older.adjusted) == (699, 299, 10_997)
  newer = compare(finch(1), finch(2, year: 2021, miles: 50_000, price: 9999), false)
  expect (newer.for_year, newer.for_miles, newer.adjusted) == (-699, -299, 9001)
}

test "a price moves by 5% for each level of trim, and two levels drop their cents just once" {
  // One level would be $962.50.
  (base, comfort, premium) = (Trim.base, Trim.comfort, Trim.premium)
  (trim, expected) =
    each((base, [0, -962, -1925]), (comfort, [962, 0, -962]), (premium, [1925, 962, 0]))
  others = [base, comfort, premium].map(it => Car { ..finch(2, price: 19_250), trim: it })
  expect others.map(other => compare(Car { ..finch(1), trim }, other, false).for_trim) == expected
}

test "the three adjustments are all shares of the asking price, and can add up to 40%" {
  plain = Car { ..finch(1, year: 2017, miles: 90_000), trim: :base }
  fancy = Car { ..finch(2), trim: :premium }
  expect compare(fancy, plain, false).adjusted == 14_000
  expect compare(plain, fancy, false).adjusted == 6000
}

test "a car that's further away is adjusted at the same rates, by up to 56%" {
  plain = Car { ..finch(1, year: 2016, miles: 120_000), trim: :base }
  fancy = Car { ..finch(2), trim: :premium }
  expect compare(fancy, plain, false).adjusted == 15_600
  expect compare(plain, fancy, false).adjusted == 4400
}

test "an average is rounded to the nearest dollar" {
  expect [average([1, 1, 2]), average([1, 2]), average([1, 2, 2])] == [1, 2, 2]
}
