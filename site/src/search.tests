import ./samples { finch, finches }
import ./strikes { Strike, Strikes }

const mixed: List<Car> = [
  finch(1, year: 2022, miles: 50_000, price: 15_000),
  Car { ..finch(2, year: 2021, miles: 20_000, price: 15_001), model: :pip, damage: :cosmetic },
  Car { ..finch(3, year: 2025, miles: 50_001, price: 9000), model: :osprey, damage: :flood },
  Car { ..finch(4, year: 2015, miles: 90_000, price: 12_000), model: :drover },
]

fn ids(market: [Car], filters: Filters = Filters {}, order: Order = :percent) -> List<Int> {
  find(appraise_all(market, Choices {}), filters, order).map(found => found.car.id)
}

test "each limit lets in a car that's exactly on it, and none past it" {
  expect ids(mixed, Filters { max_age: 5 }) == [1, 3]
  expect ids(mixed, Filters { max_miles: 50_000 }) == [1, 2]
  expect ids(mixed, Filters { budget: 15_000 }) == [1, 3, 4]
}

test "a car needs one of the bodies, and has to pass every other filter too" {
  expect ids(mixed, Filters { bodies: [:hatchback, :pickup] }) == [1, 2, 4]
  expect ids(mixed, Filters { bodies: [:hatchback, :pickup], budget: 15_000 }) == [1, 4]
  expect ids(mixed, Filters { model: :pip }) == [2]
  expect ids(mixed, Filters { bodies: [:pickup], model: :pip }).is_empty()
}

test "the damage filter goes by serious damage alone" {
  expect ids(mixed, Filters { damage: :hide }) == [1, 2, 4]
  expect ids(mixed, Filters { damage: :only }) == [3]
}

test "cars are sorted by price, age or mileage" {
  expect ids(mixed, order: :price) == [3, 4, 1, 2]
  expect ids(mixed, order: :age) == [3, 1, 2, 4]
  expect ids(mixed, order: :miles) == [2, 1, 3, 4]
}

test "a gap in dollars ranks differently from one in percent, and no verdict comes last" {
  // Car 1 is $2,400 or 23% below its usual price, and car 11 is $5,000 or 10% below.
  cheap = finches([8000, 10_000, 10_000, 10_000, 10_000, 12_000])
  dear = finches([45_000, 50_000, 50_000, 50_000, 50_000, 50_000])
    .map(car => Car { ..car, id: car.id + 10, model: :tind })
  market = [Car { ..finch(20, price: 100), model: :lampo }] + cheap + dear
  expect ids(market, order: :percent) == [1, 11, 2, 3, 4, 5, 12, 13, 14, 15, 16, 6, 20]
  expect ids(market, order: :dollars) == [11, 1, 2, 3, 4, 5, 12, 13, 14, 15, 16, 6, 20]
}

test "a budget that hides all of a car's comparisons leaves its estimate alone" {
  market = finches([7000, 9000, 9500, 10_000, 10_500, 11_000, 16_000])
  strikes = Strikes {
    pairs: [Strike { car_id: 1, other_id: 7 }, Strike { car_id: 2, other_id: 3 }],
  }

  found = find(appraise_all(market, Choices { strikes }), Filters { budget: 7000 }, :percent)
  expect found.map(it => it.estimate?.usual) == [some(10_000)]
}
