import test_tabs { css, open_tab }
import ./helpers { is_focus_in_view, linked_ids, open_further }

with test_tabs

test "at any width, a row's five sums stand apart on one line, with nothing to scroll to" {
  // Car 462 has the longest sums of all, and car 187 has mileages of six digits. Car 335
  // has the largest sums in a row that's further away.
  (id, looks_further) = each((462, false), (187, false), (462, true), (335, true))
  tab = if looks_further { open_further(id) } else { open_tab("/cars/{id}") }
  for width in [320, 390, 640, 735, 736, 1152, 1280] {
    tab.resize(width, 800)
    expect not tab.overflows_horizontally(css(":has(table), td"))
    for row in tab.bounding_boxes(css(".sum")).chunks(5) {
      for i in 1..5 {
        expect row[i - 1].x + row[i - 1].width + 3.0 < row[i].x
        expect (row[i].y - row[0].y).abs() < 1.0 and (row[i].height - row[0].height).abs() < 1.0
      }
    }
  }
}

// From here on, the figures are the owner's.
test "a row that's left out is replaced by the next closest car" {
  tab = open_tab("/cars/557")
  tab.click("Leave out everywhere: car 2")
  expect linked_ids(tab, "tbody tr")[11] == 1637
  expect tab.texts(css("tr:nth-child(12) .sum")) == ["$13,400", "$0", "−$409", "$0", "$12,991"]
  expect tab.texts(css("#usual, #untouched"))
    == ["$12,908", "With nothing left out or struck out: $13,213"]
  expect open_tab("/cars/993").texts(css("#usual, .outcome .verdict")) == ["$12,566", "High price"]

  tab.click("Leave out everywhere: car 12")
  expect linked_ids(tab, "tbody tr")[11] == 810 and tab.texts(css("#usual")) == ["$12,923"]
  expect linked_ids(tab, "#passed-over li") == [374, 1637]
}

test "a strike stays with its car as the rows move, and while that car is left out" {
  tab = open_tab("/cars/557")
  tab.click("Strike out car 2")
  tab.click("Strike out car 11")
  tab.click("Leave out everywhere: car 2")
  expect tab.texts(css("#usual, .struck .index, .disc[aria-pressed='true']"))
    == ["$12,693", "10", "10"]
  tab.click(css("#passed-over button"))
  expect tab.texts(css("#usual, .struck .index")) == ["$12,663", "2", "11"]
}

test "a double click leaves out one car, and presses nothing of the next" {
  tab = open_tab("/cars/557")
  (width, height) = each((1280, 800), (320, 568))
  tab.resize(width, height)
  tab.double_click("Leave out everywhere: car 2")
  expect tab.texts(css("#usual")) == ["$12,908"] and tab.address() == "/cars/557"
  expect tab.count(css(".struck")) == 0 and tab.is_focused("Leave out everywhere: car 2")
  tab.click("Your comparisons")
  expect linked_ids(tab, "#singles li") == [374]
}

test "in any order, the pressed row goes, and the focus stays at its place and in view" {
  tab = open_tab("/cars/49")
  (width, height) = each((1280, 600), (320, 568))
  if each(false, true) { tab.click("Adjusted") }
  tab.resize(width, height)
  var ids = linked_ids(tab, "tbody tr")
  tab.focus(css("tr:nth-child(4) .leave-out"))
  while not ids.is_empty() {
    place = min(4, ids.size)
    expect tab.is_focused(css("tr:nth-child({place}) .leave-out")) and is_focus_in_view(tab, height)
    tab.press("enter")
    _ = ids.remove(place - 1)
    expect tab.count(css(".leave-out")) == ids.size
    if not ids.is_empty() { expect linked_ids(tab, "tbody tr") == ids }
  }

  expect tab.is_focused(css("#passed-over li:first-child a")) and is_focus_in_view(tab, height)
}
