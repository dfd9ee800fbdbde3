test "a strike is one way, and one restore undoes it even if it was made twice" {
  var strikes = Strikes {}
  strikes.set(Strike { car_id: 1, other_id: 2 }, true)
  strikes.set(Strike { car_id: 1, other_id: 2 }, true)
  expect strikes.for_car(1) == [2] and strikes.for_car(2).is_empty()
  strikes.set(Strike { car_id: 1, other_id: 2 }, false)
  expect strikes == Strikes {}
}

test "restoring one car's comparisons leaves another's struck" {
  var strikes = Strikes {
    pairs: [Strike { car_id: 1, other_id: 2 }, Strike { car_id: 2, other_id: 1 }],
  }

  strikes.restore_all(1)
  expect strikes.for_car(1).is_empty() and strikes.for_car(2) == [1]
}
