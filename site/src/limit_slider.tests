import test_tabs { BrowserTab, css, open_blank_tab }

with test_tabs

fn open_filters_on_phone(address: Str) -> BrowserTab {
  tab = open_blank_tab()
  tab.add_touch_screen()
  tab.resize(390, 800)
  tab.visit(address)
  tab.tap("Show filters")
  tab
}

// Puts a finger on a slider, this share of the way along, and returns where that is in the slider.
fn touch(tab: BrowserTab, slider: Str, share: F64) -> (F64, F64) {
  box = tab.bounding_box(slider)
  (x, y) = (box.width * share, box.height / 2.0)
  tab.finger_down(slider, x, y)
  (x, y)
}

fn scrolled_by(tab: BrowserTab) -> F64 { -tab.bounding_box(css("html")).y }

test "a swipe up from the middle of a slider scrolls, and leaves the search alone" {
  set_time_limit(120s)
  tab = open_filters_on_phone("/?budget=10000")
  slider = each("Budget", "Age", "Mileage")
  (x, y) = touch(tab, slider, 0.5)
  tab.finger_move(slider, x, y - 100.0)
  tab.finger_up()
  expect scrolled_by(tab) > 50.0 and tab.address() == "/?budget=10000"
  expect tab.texts(css(".wording, #result-count")) == ["Up to $10,000", "Any", "Any", "518 cars"]
  expect ["Budget", "Age", "Mileage"].map(it => tab.value(it)) == ["10000", "14", "200000"]
}

test "a finger drags a slider's thumb sideways, and the search follows before it's lifted" {
  set_time_limit(120s)
  tab = open_filters_on_phone("/")
  (_, y) = touch(tab, "Budget", 0.98)
  tab.finger_move("Budget", tab.bounding_box("Budget").width / 2.0, y)
  wanted: List<Text> = ["Up to $31,000", "Any", "Any", "1,940 cars"]
  expect tab.texts(css(".wording, #result-count")) == wanted
  tab.finger_up()
  expect tab.texts(css(".wording, #result-count")) == wanted and tab.value("Budget") == "31000"
}

test "a tap or a click on a slider's track sets it" {
  set_time_limit(120s)
  tab = open_filters_on_phone("/?budget=10000")
  if each(true, false) { tab.tap("Budget") } else { tab.click("Budget") }
  expect tab.address() == "/?budget=31000" and tab.value("Budget") == "31000"
}
