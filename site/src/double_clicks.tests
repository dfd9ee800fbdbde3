// test/double_press.py tries every way to open a car, with pauses between the halves.
import test_tabs { BrowserTab, css, open_tab, wait }
import ./helpers { linked_ids }

with test_tabs

// A test's window has no scroll bar, so this is 1280 by 800 less the room for one.
fn open_laptop(address: Str) -> BrowserTab {
  tab = open_tab(address)
  tab.resize(1265, 800)
  tab
}

test "a double click on a row's link opens its car, and one Back returns" {
  tab = open_laptop("/cars/1069")
  tab.double_click("2021 · 76,478 mi")
  expect tab.address() == "/cars/273" and tab.texts(css("#asking, #usual")) == ["$8,650", "$10,151"]
  expect tab.count(css(".struck, .reason")) == 0
  tab.back()
  expect tab.address() == "/cars/1069"
  wait(1s)
  tab.double_click("2021 · 76,262 mi")
  expect tab.address() == "/cars/676"
}

test "two clicks in one place, a second apart, act twice" {
  tab = open_laptop("/cars/1069")
  tab.hover("2021 · 76,478 mi")
  for address in ["/cars/273", "/cars/676"] {
    tab.pointer_down()
    tab.pointer_up()
    expect tab.address() == address
    wait(1s)
  }
}

test "a double click on a card opens its car, and one Back returns" {
  tab = open_laptop("/")
  tab.point_at(css("html"), 600.0, 535.0)
  tab.double_click(css("html"))
  expect tab.address() == "/cars/1069" and tab.texts(css("#asking")) == ["$7,300"]
  tab.back()
  expect tab.address() == "/"
}

test "after a double click, the next press acts at once, by key, mouse or finger" {
  tab = open_laptop("/cars/1069")
  tab.double_click("2021 · 76,478 mi")
  tab.press_in("Strike out car 1", "enter")
  tab.click("Strike out car 2")
  expect tab.texts(css(".struck .index")) == ["1", "2"]
  tab.tap("2021 · 76,262 mi")
  tab.tap("Strike out car 3")
  expect tab.address() == "/cars/676" and tab.texts(css(".struck .index")) == ["3"]
}

test "two taps in one place, a second apart, act twice" {
  tab = open_laptop("/cars/1069")
  for address in ["/cars/273", "/cars/676"] {
    tab.tap(css("tbody tr:first-child a"))
    expect tab.address() == address
    wait(1s)
  }
}

// A page test can't read what's selected, so test/double_press.py checks that nothing is.
test "a double click on Back to results returns to the page that the buyer had turned to" {
  tab = open_laptop("/?body=suv")
  tab.click("Next page")
  expect tab.address() == "/?body=suv&page=2" and tab.is_focused(css("h2", text: "531 cars"))
  expect linked_ids(tab, ".car")[0] == 564
  expect tab.texts(css(".car:first-child :is(h3, .asking)")) == ["2022 Dunmore Ridge", "$23,500"]
  tab.click(css(".car:first-child a"))
  wait(1s)
  tab.double_click("Back to results")
  expect tab.address() == "/?body=suv&page=2"
}
