// The figures here are the owner's.
import test_tabs { BrowserTab, css, open_tab, wait }
import ./cars { Remark }
import ./helpers { is_focus_in_view, linked_ids, open_without, search_for, toggle_remarks }

with test_tabs

const rows = "#passed-over li"

fn prices(tab: BrowserTab) -> List<Text> { tab.texts(css("#usual, #untouched")) }

test "bringing back the closer of two listings leaves the other out, but no longer passed over" {
  tab = open_without([1637, 374], "/cars/557")
  expect linked_ids(tab, "tbody tr")[11] == 810 and tab.texts(css("td .adjusted"))[11] == "$13,178"
  expect prices(tab) == ["$12,923", "With nothing left out or struck out: $13,213"]
  expect linked_ids(tab, rows) == [374, 1637]
  expect tab.texts(css("{rows} .price")) == ["$17,700", "$13,400"]
  expect tab.count(css(".mark.disc")) == 12

  tab.click(css("{rows}:first-child button"))
  expect prices(tab) == ["$13,213"] and tab.count(css("#passed-over")) == 0
  expect tab.texts(css("{search_for(tab, 557)} .basis")) == ["Against 12 similar cars"]
  tab.click("Your comparisons")
  expect linked_ids(tab, "#singles li") == [1637]
}

test "a listing with both reasons is listed once, and comes back when both are undone" {
  tab = open_without([374], "/cars/557")
  toggle_remarks(tab, [:customized])
  expect tab.texts(css("{search_for(tab, 557)} .basis"))
    == ["Against 12 similar cars · you left out 1"]
  tab.visit("/cars/557")
  expect linked_ids(tab, rows) == [374]
  expect tab.texts(css("{rows} .reason")) == ["Left out by remark: Customized", "Left out singly"]

  if each(true, false) {
    tab.click(css("{rows} button"))
    expect prices(tab)[0] == "$12,908" and tab.is_focused(css("{rows} a"))
    expect tab.texts(css("{rows} :is(.reason, button)")) == ["Left out by remark: Customized"]
    toggle_remarks(tab, [:customized])
  } else {
    toggle_remarks(tab, [:customized])
    expect prices(tab)[0] == "$12,908"
    expect tab.texts(css("{rows} :is(.reason, button)")) == ["Left out singly", "Bring back"]
    tab.click(css("{rows} button"))
  }

  expect prices(tab) == ["$13,213"]
}

test "no sound car takes a wreck's place, and too few left give no verdict" {
  tab = open_tab("/cars/49")
  toggle_remarks(tab, [:ex_rental])
  expect tab.count(css("tbody tr")) == 5 and tab.count(css("td .danger")) == 5
  expect prices(tab)[0] == "$10,867"
  toggle_remarks(tab, [:serviced])
  expect tab.texts(css("#gap")) == ["Only 4 similar cars left. A verdict needs 5."]
  expect prices(tab) == ["Unknown", "With nothing left out or struck out: $10,692"]
  expect linked_ids(tab, rows) == [1555, 638]
}

test "listings beyond the first twelve are passed over too, and strikes don't change the first price" {
  tab = open_tab("/cars/158")
  first_twelve = linked_ids(tab, "tbody tr")
  toggle_remarks(tab, Remark.all)
  expect tab.texts(css("#usual, .outcome .verdict")) == ["$19,874", "High price"]
  passed = linked_ids(tab, rows)
  expect passed[..5] == first_twelve.filter(id => passed.has(id)) and passed[5..] == [1137, 1245]
  tab.click("Strike out car 1")
  expect tab.texts(css("#basis, #untouched"))
    == ["$19,874 before you struck out 1", "With nothing left out or struck out: $20,701"]
}

test "a car that never had a verdict says so, even with all its comparisons left out" {
  three = linked_ids(open_tab("/cars/755"), "tbody tr")
  tab = open_without(three, "/cars/755")
  expect prices(tab) == ["Unknown", "With nothing left out or struck out: no verdict"]
  expect tab.texts(css("#gap")) == ["No similar cars left. A verdict needs 5."]
  expect tab.is_visible("Every listed car that's close enough is left out.")
  expect linked_ids(tab, rows) == three
}

test "the focus stays nearby and in view as listings are brought back" {
  tab = open_without([374, 1637, 1057], "/cars/557")
  (width, height) = each((320, 568), (1280, 600))
  tab.resize(width, height)
  tab.focus(css("{rows}:last-child button"))
  for next in ["{rows}:nth-child(2) button", "{rows}:nth-child(1) button", "tr:last-child a"] {
    tab.press("enter")
    expect tab.is_focused(css(next)) and is_focus_in_view(tab, height)
  }
}

test "a double click brings back one listing, and presses nothing that moves under the pointer" {
  tab = open_without([374, 1057], "/cars/557")
  tab.resize(each(320, 1280), 700)
  tab.double_click(css("{rows}:first-child button"))
  expect linked_ids(tab, rows) == [1057] and tab.is_focused(css("{rows} button"))
  wait(1s)
  tab.double_click(css("{rows}:first-child button"))
  expect prices(tab) == ["$13,213"] and tab.address() == "/cars/557"
  expect tab.is_focused(css("tr:last-child a"))
}
