import ./cars { Car, Trim }
import ./samples { appraise_with, finch, finches }

fn said_of(car: Car, market: [Car], struck: [Int] = []) -> List<Text> {
  cautions_for(appraise_with(car, market, struck)).map(caution => caution.text)
}

const alike = finches(List.filled(8, 10_000))

test "a firm verdict says so" {
  expect said_of(finch(9, price: 8000), alike) == [
    "8 of the 8 adjusted prices are above this car's.",
    "The verdict holds whichever one car you strike out next.",
  ]
}

test "a bargain that hangs on one dear car names that car" {
  market = finches([10_000, 10_000, 16_000, 10_000, 10_000, 10_000])
  expect said_of(finch(9), market) == [
    "1 of the 6 adjusted prices is above this car's.",
    "It's a close call. Without car 3, it would be “Fair price”.",
  ]
  expect said_of(finch(9), market, [3]) == [
    "0 of the 5 adjusted prices are above this car's.",
    "There are only just enough comparisons for a verdict.",
  ]
}

test "a close call names a car by its number in the table, which a strike doesn't change" {
  market = finches([10_000, 10_000, 16_000, 10_000, 10_000, 10_000, 10_000])
  expect said_of(finch(9), market, [1])[1]
    == "It's a close call. Without car 3, it would be “Fair price”."
}

test "trim needs no caution, since the prices are adjusted for it" {
  (trim, price) = each((Trim.base, 9500), (Trim.premium, 10_500))
  expect said_of(Car { ..finch(9, price: price), trim }, alike) == said_of(finch(9), alike)
}

test "a drawback is mentioned, and a selling point isn't" {
  expect said_of(Car { ..finch(9), remark: :ex_rental }, alike)[2]
    == "The listing says “Former rental”, which the estimate doesn't allow for."
  expect said_of(Car { ..finch(9), remark: :one_owner }, alike).size == 2
}

test "with no verdict, nothing hints at one" {
  expect said_of(finch(9, price: 5000), alike[..4]).is_empty()
  expect said_of(Car { ..finch(9), damage: :flood }, alike)
    == ["This car has serious damage on record, so it's compared only with others that do."]
}
