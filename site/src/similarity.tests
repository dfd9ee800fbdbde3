import ./cars { Trim }
import ./samples { finch }

fn ids_like(car: Car, market: [Car], looks_further: Bool = false) -> List<Int> {
  comparables(car, market, looks_further).map(other => other.id)
}

test "a car is compared with its twin, but not with itself" {
  expect ids_like(finch(1), [finch(1), finch(2)]) == [2]
}

test "an empty market has no comparables" { expect ids_like(finch(1), []).is_empty() }

test "another model isn't comparable, even with the same body" {
  expect ids_like(finch(1), [Car { ..finch(2), model: :pip }, finch(3)]) == [3]
}

test "three years and 30,000 miles apart are the limits, both ways" {
  years = [finch(2, year: 2016), finch(3, year: 2017), finch(4, year: 2023), finch(5, year: 2024)]
  expect ids_like(finch(1), years) == [3, 4]
  miles = [
    finch(2, miles: 29_999),
    finch(3, miles: 30_000),
    finch(4, miles: 90_000),
    finch(5, miles: 90_001),
  ]
  expect ids_like(finch(1), miles) == [3, 4]
}

test "seriously damaged cars are compared only with each other" {
  market = [
    finch(1),
    Car { ..finch(2), damage: :cosmetic },
    Car { ..finch(3), damage: :structural },
    Car { ..finch(4), damage: :flood },
  ]
  expect market.map(car => ids_like(car, market)) == [[2], [1], [4], [3]]
}

test "a year apart is as far as 12,000 miles apart" {
  market = [finch(2, miles: 72_001), finch(3, year: 2019), finch(4, miles: 48_001)]
  expect ids_like(finch(1), market) == [4, 3, 2]
}

test "only the twelve closest are kept" {
  market = List.filled_by(20, i => finch(i + 1, miles: 80_000 - 1000 * i))
  expect ids_like(finch(99), market) == [20, 19, 18, 17, 16, 15, 14, 13, 12, 11, 10, 9]
}

test "a tie goes to the earlier listing, whatever its id, its price or the way that it differs" {
  ids = [30, 8, 21, 5, 17, 40, 3, 26, 12, 35, 9, 19, 2, 50]
  market = List.filled_by(ids.size, i => {
    (year, miles) = [(2021, 60_000), (2020, 48_000), (2019, 60_000), (2020, 72_000)][i % 4]
    finch(ids[i], year: year, miles: miles, price: 1000 * ids[i])
  })

  expect ids_like(finch(1), market) == ids[..12]
}

// Mileages are drawn from a few values, so that cars often tie.
test "trim plays no part in which cars are chosen, or in their order" (
  trim: Trim,
  drawn: List<(u8, Trim)>,
) {
  var market = List<Car>()
  for (miles, its_trim) in drawn + drawn + drawn {
    market.push(Car { ..finch(market.size, miles: 50_000 + 5000 * Int(miles % 4)), trim: its_trim })
  }

  one_trim = market.map(car => Car { ..car, trim: :comfort })
  expect ids_like(Car { ..finch(1), trim }, market) == ids_like(finch(1), one_trim)
}

test "looking further, four years and 60,000 miles apart are the limits, both ways" {
  years = [finch(2, year: 2015), finch(3, year: 2016), finch(4, year: 2024), finch(5, year: 2025)]
  expect ids_like(finch(1), years, looks_further: true) == [3, 4]
  miles = [
    finch(2, miles: 9999),
    finch(3, miles: 10_000),
    finch(4, year: 2024, miles: 130_000),
    finch(5, miles: 130_001),
  ]
  expect ids_like(finch(1, miles: 70_000), miles, looks_further: true) == [3, 4]
}

test "further cars fill the table up to eight, and follow the usual ones even if they're closer" {
  further = List.filled_by(10, i => finch(20 + i, miles: 95_000 - 1000 * (i / 2)))
  near = List.filled_by(5, i => finch(2 + i, year: 2017, miles: 90_000))
  expect ids_like(finch(1), further, looks_further: true) == [28, 29, 26, 27, 24, 25, 22, 23]
  expect ids_like(finch(1), further + near[..4], looks_further: true)
    == [2, 3, 4, 5, 28, 29, 26, 27]
  expect ids_like(finch(1), further + near, looks_further: true) == [2, 3, 4, 5, 6]
}

test "looking further takes no other model, not the car itself, and no wreck for a sound car" {
  far = finch(2, year: 2016)
  market = [
    far,
    Car { ..far, id: 1 },
    Car { ..far, id: 3, model: :pip },
    Car { ..far, id: 4, damage: :flood },
  ]
  expect ids_like(finch(1), market, looks_further: true) == [2]
  expect ids_like(Car { ..finch(1), damage: :structural }, market, looks_further: true) == [4]
}
