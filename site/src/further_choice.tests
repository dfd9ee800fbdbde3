// The figures here are the owner's, or were worked out from the raw listings.
import test_tabs { BrowserTab, css, open_tab, wait }
import ./helpers { bring_all_back, is_focus_in_view, linked_ids, open_further, search_for, verdict }

with test_tabs

const four_listed = "Only 4 similar cars listed. A verdict needs 5."
const rough = "This is a rough estimate, since you looked further."

fn rows(tab: BrowserTab) -> List<Int> { linked_ids(tab, "tbody tr") }

fn offered(tab: BrowserTab) -> List<Text> { tab.texts(css(".further-choice button")) }

test "looking further fills the table up to eight rows, for that car alone, and is kept" {
  set_time_limit(120s)
  (tab, second) = (open_tab("/cars/123"), open_tab("/cars/123"))
  (ids, sums) = (rows(tab), tab.texts(css(".sum")))
  expect tab.has_text(css("#scope"), "up to 8 rows, within 4 years and 60,000 mi.")
  tab.click("Look further")
  tab.reload()
  tab.visit("/?model=pip")
  tab.click("Reset")
  tab.visit("/cars/123")
  for it in [tab, second, open_tab("/cars/123")] {
    expect rows(it) == ids + [1052, 1065, 732, 1667] and it.texts(css(".sum"))[..20] == sums
    expect it.texts(css("td:has(.further) .index")) == ["5", "6", "7", "8"]
    expect it.texts(css("td .further")) == List.filled(4, "Further away")
    expect it.texts(css("tr:nth-child(5) .sum")) == ["$6,700", "$0", "−$748", "+$335", "$6,287"]
    expect verdict(it) == ["$6,139", "Fair price", "$239 (4%) below the usual price"]
    expect it.is_visible(rough)
    expect it.count(css(".mark.disc")) == 8 and offered(it) == ["Stop looking further"]
  }

  tab.visit("/cars/1052")
  expect verdict(tab)[0] == "$6,585"
  tab.visit("/cars/335")
  expect rows(tab).size == 2 and offered(tab) == ["Look further"]
}

test "a further row's strike is hidden when the buyer stops, and returns with the row" {
  tab = open_further(123)
  tab.click("Strike out car 7")
  expect tab.texts(css("#usual, #basis")) == ["$6,051", "$6,139 before you struck out 1"]
  expect tab.texts(css("{search_for(tab, 123)} .basis"))
    == ["Against 7 similar cars · you struck out 1 · you looked further"]
  tab.back()
  tab.click("Stop looking further")
  expect rows(tab).size == 4 and verdict(tab) == ["Unknown", "No verdict", four_listed]
  expect tab.count(css(".struck")) == 0 and tab.is_disabled("Restore all")
  tab.click("Look further")
  expect tab.texts(css("#usual, .struck .index")) == ["$6,051", "7"]
  tab.click("Restore all")
  expect verdict(tab)[0] == "$6,139"
}

test "a car that's four years older is taken, and adjusted like any other" {
  expect rows(open_tab("/cars/335")).size == 2
  tab = open_further(335)
  expect rows(tab)[7..] == [1247] and verdict(tab)[..2] == ["$43,322", "Great price"]
  expect tab.texts(css("tr:nth-child(8) .sum"))
    == ["$35,300", "+$9,884", "+$4,945", "−$1,765", "$48,364"]
}

test "a car with no comparisons gets those within 60,000 miles, and a verdict still needs five" {
  expect rows(open_tab("/cars/1882")).is_empty()
  tab = open_further(1882)
  expect rows(tab) == [1568, 837, 1869, 1379, 960] and verdict(tab)[..2] == ["$8,850", "Overpriced"]
  tab.click("Strike out car 1")
  expect verdict(tab) == ["Unknown", "No verdict", "Only 4 similar cars left. A verdict needs 5."]
  expect not tab.is_visible(rough)
}

test "a car that's five years older isn't taken, even if that leaves too few" {
  tab = open_further(370)
  expect rows(tab)[2..] == [1005, 565] and verdict(tab) == ["Unknown", "No verdict", four_listed]
  expect tab.texts(css(".further-choice p")).join("") == "" and not tab.is_visible(rough)
}

test "a car with five comparisons can't look further, even once one is struck out" {
  tab = open_tab("/cars/837")
  expect rows(tab).size == 5 and offered(tab) == []
  tab.click("Strike out car 1")
  expect verdict(tab)[1] == "No verdict" and offered(tab) == []
  expect not tab.has_text(css("#scope"), "60,000")
}

test "it says so when nothing further is found" {
  tab = open_tab("/cars/{each(356, 1484)}")
  (ids, nothing) = (rows(tab), "Nothing further was found.")
  expect not tab.is_visible(nothing)
  tab.click("Look further")
  expect tab.is_visible(nothing) and rows(tab) == ids
  tab.click("Stop looking further")
  expect not tab.is_visible(nothing)
}

test "a double click acts once, presses nothing else, and leaves the focus on the button" {
  // Car 1882 has no plot until it has comparisons, so its table moves the most.
  (id, usual, before, after) = each((1633, "$15,882", 3, 8), (1882, "$8,850", 0, 5))
  tab = open_tab("/cars/{id}")
  (width, height) = each((1280, 800), (320, 568))
  tab.resize(width, height)
  tab.double_click("Look further")
  expect rows(tab).size == after and verdict(tab)[0] == usual and tab.count(css(".struck")) == 0
  expect tab.is_focused("Stop looking further") and is_focus_in_view(tab, height)
  wait(1s)
  tab.double_click("Stop looking further")
  expect rows(tab).size == before and tab.count(css(".struck, #passed-over")) == 0
  expect tab.is_focused("Look further") and is_focus_in_view(tab, height)
  expect tab.address() == "/cars/{id}"
}

test "two tabs look further for different cars, and neither loses the other's choice" {
  (first, second) = (open_tab("/cars/123"), open_tab("/cars/335"))
  first.click("Look further")
  second.click("Look further")
  expect verdict(first)[0] == "$6,139" and verdict(second)[0] == "$43,322"
  first.click("Stop looking further")
  expect verdict(first)[0] == "Unknown" and verdict(second)[0] == "$43,322"
}

test "looking further works when what's saved can't be read, or there's no room to save" {
  tab = open_tab("/cars/123")
  if each(true, false) {
    tab.store(:unsent, "looked-further", "not JSON")
  } else {
    tab.set_storage_full(true)
  }

  tab.click("Look further")
  expect verdict(tab)[0] == "$6,139"
}

test "looking further compares a wreck only with other wrecks" {
  tab = open_further(459)
  expect rows(tab) == [965, 1708, 1113, 1082, 1540, 589] and tab.count(css("td .danger")) == 6
  expect verdict(tab)[0] == "$12,634"
}

test "a further row that's left out is replaced and passed over, and can be brought back" {
  tab = open_further(123)
  tab.click("Leave out everywhere: car 5")
  expect rows(tab)[4..] == [1065, 732, 1667, 1198]
  expect tab.texts(css("#usual, #untouched"))
    == ["$6,163", "With nothing left out or struck out: $6,139"]

  // Car 1316 is within the usual limits, but it's less alike than car 1052.
  tab.click("Leave out everywhere: car 4")
  expect rows(tab)[3..] == [1065, 732, 1667, 1198, 758]
  expect linked_ids(tab, "#passed-over li") == [1052, 1316]
  expect tab.texts(css("{search_for(tab, 123)} .basis"))
    == ["Against 8 similar cars · you left out 2 · you looked further"]
  tab.back()
  tab.click("Stop looking further")
  expect linked_ids(tab, "#passed-over li") == [1316]
  expect tab.texts(css("#untouched")) == ["With nothing left out or struck out: no verdict"]
  tab.click("Look further")
  tab.click(css("#passed-over li:first-child button"))
  expect rows(tab)[3..] == [1052, 1065, 732, 1667, 1198]
}

test "the choice does nothing while a car has five comparisons, and outlasts that" {
  tab = open_tab("/cars/837")
  (ids, usual) = (rows(tab), verdict(tab))
  tab.click("Leave out everywhere: car 1")
  tab.click("Look further")
  expect rows(tab).size == 8 and tab.is_visible(rough)
  expect tab.texts(css("#untouched")) == ["With nothing left out or struck out: {usual[0]}"]

  bring_all_back(tab)
  expect rows(tab) == ids and verdict(tab) == usual
  expect offered(tab) == [] and not tab.is_visible(rough)
  expect tab.texts(css("{search_for(tab, 837)} .basis")) == ["Against 5 similar cars"]
  tab.back()
  tab.click("Leave out everywhere: car 5")
  expect rows(tab).size == 8 and offered(tab) == ["Stop looking further"]
}
