// The figures here were worked out from the raw listings, apart from the page's code.
import random
import test_tabs { css, open_tab }
import ./helpers { dot_counts, linked_ids, only_car_1069, open_further, toggle_remarks }

with test_tabs

const scatter = css(".scatter svg")

test "the best value is set beside the cheapest, whatever the order" {
  tab = open_tab("/?sort=miles")
  expect tab.texts(css(".pick b")) == ["2021 Arlo Pip, $7,300", "2015 Arlo Pip, $2,750"]
  expect tab.texts(css(".pick span"))
    == ["$2,394 (25%) below usual", "No verdict", "Structural damage"]
}

test "no car is picked as below usual when none is" {
  expect open_tab("/?model=fjord&age=2").texts(css(".pick small")) == ["Cheapest"]
}

test "every car with a verdict has a dot in that verdict's color" {
  expect dot_counts(open_tab("/")) == [142, 410, 784, 381, 187]
}

test "pointing at a dot names its car, and pressing opens it" {
  // This car is 24.6% below usual on an axis from 12.9% above to 27.5% below.
  tab = open_tab(only_car_1069)
  expect tab.attribute(css("path[data-verdict=great]"), "d") == "M50.00 7.18h0"
  expect tab.texts(css(".y-tick")) == ["10% above", "Usual", "10% below", "20% below"]
  tab.point_at(scatter, 20.0, 80.0)
  expect tab.count(css(".callout")) == 0
  tab.point_at(scatter, 50.0, 8.0)
  expect tab.texts(css(".callout b, .callout span"))
    == ["2021 Arlo Pip, $7,300", "$2,394 (25%) below usual"]
  tab.pointer_down()
  tab.pointer_up()
  expect tab.address().starts_with("/cars/1069?")
}

test "a damaged car's dot names its damage" {
  // This finds only car 49.
  tab = open_tab("/?model=meridian&budget=8450&miles=55765")
  tab.point_at(scatter, 50.0, 8.0)
  expect tab.texts(css(".callout .danger")) == ["Flood damage"]
}

test "the best value and its dot tell of its strikes, until they're restored" {
  tab = open_tab("/")
  tab.click(css(".pick:first-child"))
  tab.click("Strike out car 1")
  tab.back()
  said: List<Text> = ["2021 Arlo Pip, $7,300", "$2,530 (26%) below usual", "you struck out 1"]
  expect tab.texts(css(".pick:first-child > *"))[1..] == said
  expect tab.count(css(".pick"), showing: "struck") == 1
  tab.point_at(scatter, 15.3, 7.2)
  expect tab.texts(css(".callout p > *")) == said

  tab.click(css(".pick:first-child"))
  tab.click("Restore all")
  tab.back()
  restored: List<Text> = ["2021 Arlo Pip, $7,300", "$2,394 (25%) below usual"]
  expect tab.texts(css(".pick:first-child > *"))[1..] == restored
  tab.point_at(scatter, 15.3, 7.2)
  expect tab.texts(css(".callout p > *")) == restored
}

test "the cheapest car tells of its strikes, even with no verdict" {
  tab = open_tab("/cars/755")
  tab.click("Strike out car 1")
  tab.click("Strike out car 3")
  tab.visit("/")
  expect tab.texts(css(".pick small")) == ["Furthest below usual", "Cheapest", "you struck out 2"]
}

test "the picks and the callout tell of listings passed over, after any strikes" {
  tab = open_tab(only_car_1069)
  toggle_remarks(tab, [:must_sell])
  tab.point_at(scatter, 50.0, 8.0)
  expect tab.texts(css(".callout span")) == ["$2,620 (26%) below usual", "you left out 2"]
  tab.click(css(".pick:first-child"))
  tab.click("Strike out car 1")
  tab.back()
  notes: List<Text> = ["you struck out 1", "you left out 2"]
  expect tab.texts(css(".pick small:not(:first-child)")) == notes + notes
  tab.point_at(scatter, 50.0, 8.0)
  expect tab.texts(css(".callout span"))[1..] == notes
}

test "a rough estimate counts in the ranking, and its picks and callout say that you looked further" {
  tab = open_further(335)
  tab.visit("/?sort=dollars")
  expect linked_ids(tab, ".car")[..4] == [1348, 1453, 1097, 335]
  expect tab.count(css(".car"), showing: "you looked further") == 1
  tab.visit("/?model=tind&age=1")
  expect linked_ids(tab, ".car") == [335]
  expect tab.texts(css(".pick small:not(:first-child)")) == List.filled(2, "you looked further")
  tab.point_at(scatter, 50.0, 8.0)
  expect tab.texts(css(".callout span"))[1..] == ["you looked further"]
}

test "with no verdict, the cheapest car tells of looking further, and its card doesn't" {
  // This car gets seven comparisons.
  tab = open_further(755)
  for number in 1..=3 { tab.click("Strike out car {number}") }
  tab.visit("/?sort=price")
  expect tab.texts(css(".pick small"))[1..]
    == ["Cheapest", "you struck out 3", "you looked further"]
  expect linked_ids(tab, ".car")[0] == 755
  expect tab.count(css(".car"), showing: "you looked further") == 0
}

test "on a dense screen, a click between two of the page's pixels opens the callout's car" {
  tab = open_tab("/")

  // A test's window has no scroll bar, so this is 1280 less the room for one.
  tab.resize(1265, 800, pixel_ratio: 2.0)
  tab.point_at(css("html"), 516.5, 289.5)
  expect tab.texts(css(".callout b")) == ["2019 Kessa Finch, $9,450"]
  tab.pointer_down()
  tab.pointer_up()
  expect tab.address() == "/cars/1314"
  expect tab.texts(css("#usual, .outcome .verdict")) == ["$9,606", "Fair price"]
}

// Places spread over the thick of the dots, in the chart's own percentages.
fn among_the_dots(count: Int) -> List<(F64, F64)> {
  var rng = random.new(1)
  List.filled_by(count, _ => (10.0 + 35.0 * rng.float(), 25.0 + 30.0 * rng.float()))
}

test "at any density or zoom, a click opens the car that the callout names" {
  set_time_limit(240s)
  tab = open_tab("/")
  (width, pixel_ratio) = each((1280, 1.0), (1280, 1.5), (1280, 2.0), (1163, 1.1), (390, 3.0))
  tab.resize(width, 800, pixel_ratio: pixel_ratio)
  for (x, y) in among_the_dots(12) {
    tab.point_at(scatter, x, y)
    named = tab.texts(css(".callout p > *"))
    tab.pointer_down()
    tab.pointer_up()
    expect named[0] == tab.texts(css("h1, #asking")).join(", ")
    expect tab.texts(css("#gap")) == [named[1].replace("usual", "the usual price")]
    tab.back()
  }
}

test "a tap opens the nearest dot's car, even while the mouse has another's callout showing" {
  set_time_limit(120s)
  tab = open_tab("/")
  tab.resize(1280, 800, pixel_ratio: each(1.0, 2.0))
  if each(false, true) {
    tab.point_at(scatter, 30.0, 40.0)
    expect tab.count(css(".callout")) == 1
  }

  tab.finger_down(scatter, 15.3, 7.2)
  tab.finger_up()
  expect tab.address() == "/cars/1069"
}

test "in a narrow window, all of the callout can be read, and the page doesn't scroll sideways" {
  tab = open_tab(only_car_1069)

  // This is 320 less the room for a scroll bar.
  tab.resize(305, 800)
  tab.point_at(scatter, 50.0, 8.0)
  expect tab.texts(css(".callout p > *")) == ["2021 Arlo Pip, $7,300", "$2,394 (25%) below usual"]
  box = tab.bounding_box(css(".callout p"))
  expect box.x >= 0.0 and box.x + box.width <= 305.0
  expect not tab.overflows_horizontally(css("html, .callout p"))
}
