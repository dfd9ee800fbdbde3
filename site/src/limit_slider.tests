import test_tabs { BrowserTab, css, open_blank_tab }

with test_tabs

fn open_filters_on_phone(address: Str) -> BrowserTab {
  tab = open_blank_tab()
  tab.add_touch_screen()
  tab.resize(390, 800)
  tab.visit(address)
  tab.tap("Show filters")
  tab
}

// Puts a finger on a slider, this share of the way along, and returns where that is in the slider.
fn touch(tab: BrowserTab, slider: Str, share: F64) -> (F64, F64) {
  box = tab.bounding_box(slider)
  (x, y) = (box.width * share, box.height / 2.0)
  tab.finger_down(slider, x, y)
  (x, y)
}

fn scrolled_by(tab: BrowserTab) -> F64 { -tab.bounding_box(css("html")).y }

test "a swipe up from the middle of a slider scrolls, and leaves the search alone" {
  tab = open_filters_on_phone("/?budget=10000")
  slider = each("Budget", "Age", "Mileage")
  (x, y) = touch(tab, slider, 0.5)
  tab.finger_move(slider, x, y - 100.0)
  tab.finger_up()
  expect scrolled_by(tab) > 50.0 and tab.address() == "/?budget=10000"
  expect tab.texts(css(".wording, #result-count")) == ["Up to $10,000", "Any", "Any", "518 cars"]
  expect ["Budget", "Age", "Mileage"].map(it => tab.value(it)) == ["10000", "14", "200000"]
}

test "a finger drags a slider's thumb sideways, and the search follows before it's lifted" {
  tab = open_filters_on_phone("/")
  (_, y) = touch(tab, "Budget", 0.98)
  tab.finger_move("Budget", tab.bounding_box("Budget").width / 2.0, y)
  wanted: List<Text> = ["Up to $31,000", "Any", "Any", "1,940 cars"]
  expect tab.texts(css(".wording, #result-count")) == wanted
  tab.finger_up()
  expect tab.texts(css(".wording, #result-count")) == wanted and tab.value("Budget") == "31000"
}

test "a tap or a click on a slider's track sets it" {
  tab = open_filters_on_phone("/?budget=10000")
  if each(true, false) { tab.tap("Budget") } else { tab.click("Budget") }
  expect tab.address() == "/?budget=31000" and tab.value("Budget") == "31000"
}

// The search, and all that the sliders show of it.
fn search_shown(tab: BrowserTab) -> List<Text> {
  [tab.address(), "{tab.count(css(".within"))} bars"]
    + tab.texts(css(".wording, #result-count"))
    + ["Budget", "Age", "Mileage"].map(it => tab.value(it))
}

test "no swipe that scrolls changes the search, even for a moment, wherever it begins" {
  set_time_limit(240s)

  // These limits are between the sliders' stops, and any change of filter would lose the page.
  tab = open_filters_on_phone("/?budget=20500&miles=95000&page=2")
  before = search_shown(tab)
  target = each("Budget", "Age", "Mileage", "SUV", "Model")

  // The second begins on the edge of Budget's thumb, and the last on Age's thumb.
  swipes = [(0.1, 0.0, -90.0), (0.355, 0.0, 60.0), (0.6, 50.0, -70.0), (0.98, -30.0, 80.0)]
  for (share, across, down) in swipes {
    scrolled = scrolled_by(tab)
    (x, y) = touch(tab, target, share)
    expect tab.address() == before[0]
    tab.finger_move(target, x + across, y + down)
    tab.finger_up()
    expect scrolled_by(tab) != scrolled and search_shown(tab) == before
  }
}

test "after a swipe, the slider still answers a tap in that place, the mouse and the keys" {
  tab = open_filters_on_phone("/?budget=10000")
  (x, y) = touch(tab, "Budget", 0.5)
  tab.finger_move("Budget", x, y - 100.0)
  tab.finger_up()
  match each("tap", "click", "key") {
    "tap" => tab.tap("Budget")
    "click" => tab.click("Budget")
    else => for _ in 0..21 { tab.press_in("Budget", "right") }
  }

  expect tab.address() == "/?budget=31000" and tab.value("Budget") == "31000"
}

test "a swipe changes nothing if it wavers sideways first, or is nearly as much across as up" {
  tab = open_filters_on_phone("/?budget=10000&page=2")
  before = search_shown(tab)
  (x, y) = touch(tab, "Budget", 0.5)
  for (across, up) in each([(9.0, 0.0), (9.0, 120.0)], [(60.0, 64.0), (120.0, 128.0)]) {
    tab.finger_move("Budget", x + across, y - up)
  }

  tab.finger_up()
  expect scrolled_by(tab) > 0.0 and search_shown(tab) == before
}

test "a swipe that's just as much across as up either scrolls or slides, and never both" {
  tab = open_filters_on_phone("/?budget=10000&page=2")
  before = search_shown(tab)
  (x, y) = touch(tab, "Budget", 0.5)
  tab.finger_move("Budget", x + 128.0, y - 128.0)
  tab.finger_up()
  expect (scrolled_by(tab) > 0.0) == (search_shown(tab) == before)
}

test "the mouse moves a slider as soon as it's pressed, and drags it in any direction" {
  tab = open_filters_on_phone("/?budget=10000")
  box = tab.bounding_box("Budget")
  tab.hover("Budget")
  tab.pointer_down()
  expect tab.address() == "/?budget=31000"
  tab.point_at("Budget", box.width - 1.0, -200.0)
  expect tab.address() == "/"
  tab.pointer_up()
}

test "a second finger that brushes a slider during a scroll changes nothing" {
  tab = open_filters_on_phone("/?budget=10000")
  before = search_shown(tab)
  (x, y) = touch(tab, "SUV", 0.5)
  tab.finger_move("SUV", x, y - 60.0)
  tab.finger_down("Budget", 160.0, 8.0, finger: 2)
  tab.finger_up(finger: 2)
  tab.finger_up()
  expect scrolled_by(tab) > 0.0 and search_shown(tab) == before
}

test "a touch that's interrupted changes nothing, and leaves the keys working" {
  tab = open_filters_on_phone("/?budget=10000")
  _ = touch(tab, "Budget", 0.5)
  tab.cancel_touch()
  tab.press_in("Budget", "right")
  expect tab.address() == "/?budget=11000"
}
