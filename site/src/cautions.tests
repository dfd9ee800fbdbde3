import ./appraisals { appraise }
import ./cars { Car }
import ./samples { finch, finches }

fn said_of(car: Car, market: [Car], struck: [Int] = []) -> List<Text> {
  cautions_for(appraise(car, market, struck)).map(caution => caution.text)
}

const alike = finches(List.filled(8, 10_000))

test "a firm verdict says so" {
  expect said_of(finch(9, price: 8000), alike) == [
    "8 of the 8 adjusted prices are above this car's.",
    "The verdict holds whichever one car you strike out next.",
  ]
}

test "a bargain that hangs on one dear car names that car" {
  market = finches([10_000, 10_000, 16_000, 10_000, 10_000, 10_000])
  expect said_of(finch(9), market) == [
    "1 of the 6 adjusted prices is above this car's.",
    "It's a close call. Without car 3, it would be “Fair price”.",
  ]
  expect said_of(finch(9), market, [3]) == [
    "0 of the 5 adjusted prices are above this car's.",
    "There are only just enough comparisons for a verdict.",
  ]
}

test "a close call names a car by its number in the table, which a strike doesn't change" {
  market = finches([10_000, 10_000, 16_000, 10_000, 10_000, 10_000, 10_000])
  expect said_of(finch(9), market, [1])[1]
    == "It's a close call. Without car 3, it would be “Fair price”."
}

test "trim is mentioned only when most of the cars that count differ the same way" {
  half_base = alike.map(car => Car { ..car, trim: if car.id <= 4 { :base } else { :comfort } })
  expect said_of(finch(9), half_base).size == 2
  expect said_of(finch(9), half_base, [8])[2]
    == "Most comparisons have a lower trim, so the usual price may be a little low."
  expect said_of(Car { ..finch(9), trim: :base }, alike)[2]
    == "Most comparisons have a higher trim, so the usual price may be a little high."
}

test "a drawback is mentioned, and a selling point isn't" {
  expect said_of(Car { ..finch(9), remark: :ex_rental }, alike)[2]
    == "The listing says “Former rental”, which the estimate doesn't allow for."
  expect said_of(Car { ..finch(9), remark: :one_owner }, alike).size == 2
}

test "with no verdict, nothing hints at one" {
  expect said_of(finch(9, price: 5000), alike[..4]).is_empty()
  expect said_of(Car { ..finch(9), damage: :flood }, alike)
    == ["This car has serious damage on record, so it's compared only with others that do."]
}
