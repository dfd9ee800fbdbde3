// The figures here were worked out from the raw listings, apart from the page's code.
import test_tabs { css, open_tab }
import ./helpers { linked_ids }
import ./made_up

with test_tabs

test "the first screen ranks cars by how far they fall below their usual price" {
  tab = open_tab("/")
  expect tab.texts(css("#result-count")) == ["2,000 cars"]
  expect tab.texts(css(".car h3"))[..3]
    == ["2021 Arlo Pip", "2021 Dunmore Anvil", "2020 Kessa Osprey"]
  expect tab.texts(css(".car .facts"))[0] == "77,066 mi · Base · Hatchback"
  expect tab.texts(css(".car .asking"))[0] == "$7,300"
  expect tab.texts(css(".car .verdict"))[0] == "Great price"
  expect tab.texts(css(".car .gap"))[..3] == [
    "$2,394 (25%) below the usual $9,694",
    "$7,596 (24%) below the usual $31,146",
    "$4,278 (24%) below the usual $17,778",
  ]
  expect tab.texts(css(".car .basis"))[0] == "Against 12 similar cars"

  // The strip has three units to a percent.
  expect tab.attribute(css(".car:first-child .span"), "d") == "M0 0H-74"
}

test "a damaged car's card says so, and what it was compared with" {
  tab = open_tab("/")
  expect tab.texts(css(".car:nth-child(7) .badge")) == ["Flood damage", "Moving, must sell"]
  expect tab.texts(css(".car:nth-child(7) .basis")) == ["Against 6 similar damaged cars"]
  expect tab.count(css(".car:nth-child(7) .other")) == 6
  dots = List.filled_by(6, i => css(".car:nth-child(7) .other:nth-of-type({i + 1})"))
  expect dots.map(dot => tab.attribute(dot, "cx") else "") == ["9", "-11", "-24", "8", "7", "10"]
}

test "the next page carries on, and a new order starts from the first page" {
  tab = open_tab("/")
  expect tab.count(css(".car")) == 24
  tab.click("Next page")
  expect tab.texts(css(".car .gap"))[0] == "$5,916 (18%) below the usual $32,766"
  tab.type("Sort by", "dollars")
  expect tab.texts(css(".car .gap"))[0] == "$7,596 (24%) below the usual $31,146"
}

test "the cheapest car of all has too few like it for a verdict" {
  tab = open_tab("/?sort=price")
  expect tab.texts(css(".car .asking"))[0] == "$2,750"
  expect tab.texts(css(".car .verdict"))[0] == "No verdict"
  expect tab.texts(css(".car .gap"))[0] == "Only 3 similar cars listed. A verdict needs 5."
  expect tab.count(css(".car:first-child .strip")) == 0
}

test "a page number that's out of range shows the nearest page" {
  expect open_tab("/?page=999").texts(css(".car .verdict")) == List.filled(8, "No verdict")
  expect open_tab("/?page=-3").texts(css(".car .asking"))[0] == "$7,300"
}

test "the pages together list each car that the filters allow once, in order" {
  expected = made_up.listings()
    .filter(car => car.model.body is :coupe and car.price <= 25_000)
    .sorted_by(car => (car.price, car.id))
  expect 48 < expected.size < 72

  tab = open_tab("/?body=coupe&budget=25000&sort=price")
  var listed = tab.texts(css(".car .facts"))
  for _ in 2..=3 {
    tab.click("Next page")
    listed += tab.texts(css(".car .facts"))
  }

  expect listed == expected.map(car => "{car.miles.with_commas()} mi · {car.trim.label} · Coupe")
  expect tab.is_disabled("Next page")
}

test "a car's strikes count under every filter" {
  tab = open_tab("/cars/1069")
  tab.click("Strike out car 1")
  query = each("body=hatchback", "model=pip", "age=6", "miles=77066", "budget=7300", "damage=hide")
  tab.visit("/?{query}")
  expect tab.texts(css(".car .gap"))[0] == "$2,530 (26%) below the usual $9,830"
  expect tab.texts(css(".pick span"))[0] == "$2,530 (26%) below usual"
  expect tab.count(css(".car:first-child .other")) == 11
}

test "each order is offered by a name that says what comes first" {
  tab = open_tab("/")
  (order, name) = each(
    ("percent", "Furthest below usual (%)"),
    ("dollars", "Furthest below usual ($)"),
    ("price", "Lowest price"),
    ("age", "Newest"),
    ("miles", "Fewest miles"),
  )
  expect tab.count(css("option[value={order}]", text: name)) == 1
}

test "the newest cars come first by age, and the least driven by mileage" {
  tab = open_tab("/?sort=age")
  expect linked_ids(tab, ".car")[..3] == [9, 46, 86]
  expect tab.texts(css(".car h3"))[..3].all(title => title.starts_with("2026 "))
  tab.visit("/?sort=miles")
  expect linked_ids(tab, ".car")[..3] == [823, 630, 544]
  expect tab.texts(css(".car .facts"))[..3].map(facts => facts.cut(' ').0)
    == ["7,606", "7,684", "7,796"]
}

test "a search whose only car has no verdict has no chart and no picks" {
  tab = open_tab("/?model=lampo&damage=only")
  expect tab.texts(css("#result-count, .car :is(h3, .asking, .verdict, .gap)")) == [
    "1 car",
    "2020 Ventori Lampo",
    "$18,900",
    "No verdict",
    "No similar cars listed. A verdict needs 5.",
  ]
  expect tab.count(css(".scatter, .pick")) == 0
}
