fn nudges_at(places: [(Int, Int)]) -> List<Int> { nudges(places.map(((x, y)) => Spot { x, y })) }

test "marks that are clear of each other stay where they are" {
  expect nudges_at([]).is_empty()
  expect nudges_at([(0, 0), (0, 16), (16, 0)]) == [0, 0, 0]
}

test "a crowd spreads evenly, and no further than it has to" {
  expect nudges_at([(50, 0), (55, 90), (60, 15)]) == [-3, 0, 3]
  expect nudges_at([(50, 0), (50, 0), (50, 0)]) == [-16, 0, 16]
}

test "a mark makes way for one that's pushed toward it" {
  expect nudges_at([(50, 0), (50, 0), (70, 0)]) == [-8, 8, 6]
}
