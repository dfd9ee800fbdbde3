fn asking(price: Price) -> Estimate { Estimate { asking: price, usual: 10_000 } }

test "the gap is a share of the usual price, rounded alike on both sides" {
  prices: List<Price> = [8000, 9550, 9551, 10_000, 10_449, 10_450, 12_500]
  expect prices.map(price => asking(price).percent_below()) == [20, 5, 4, 0, -4, -5, -25]
}

test "each verdict begins where its rounded percentage does" {
  prices: List<Price> = [8850, 8851, 9550, 9551, 10_449, 10_450, 11_149, 11_150]
  expect prices.map(price => asking(price).verdict())
    == [:great, :good, :good, :fair, :fair, :high, :high, :steep]
}
