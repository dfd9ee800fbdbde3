import ./samples { appraise_with, finches }

// Car 1 is 23.0% below its usual price, and car 6 is 25.0% above.
fn six_cars() -> Cloud {
  market = finches([8000, 10_000, 10_000, 10_000, 10_000, 12_000])
  Cloud(market.map(car => appraise_with(car, market)))
}

test "a cheap bargain is at the top left, and an overpriced car at the bottom right" {
  expect six_cars().path(:great) == "M7.16 7.30h0"
  expect six_cars().path(:steep) == "M92.84 92.70h0"
}

test "a dot is within reach for 14 pixels, whatever the chart's shape" {
  // Car 1's dot is at (71.6, 7.3).
  expect six_cars().near(Pixel { x: 85.0, y: 7.0, width: 1000.0, height: 100.0 })?.car.id == 1
  expect six_cars().near(Pixel { x: 86.0, y: 7.0, width: 1000.0, height: 100.0 }) is none
}
