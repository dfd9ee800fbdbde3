// The figures here are the owner's.
import test_tabs { BrowserTab, css, open_tab, wait }
import ./helpers { toggle_remarks }

with test_tabs

fn said(tab: BrowserTab) -> List<Text> {
  tab.texts(css(".own-choice :is(button, .badge, .reason)"))
}

test "a car is left out from its own screen, says why, and keeps its verdict" {
  (tab, neighbor) = (open_tab("/cars/374"), open_tab("/cars/557"))
  expect said(tab) == ["Leave out everywhere"]
  tab.press_in("Leave out everywhere", "enter")
  expect said(tab) == ["Bring back", "Left out of comparisons", "Left out singly"]
  expect tab.is_focused("Bring back") and tab.address() == "/cars/374"
  expect tab.texts(css("#usual, .outcome .verdict")) == ["$13,887", "Overpriced"]
  expect neighbor.texts(css("#usual")) == ["$12,908"]

  toggle_remarks(tab, [:customized])
  expect said(tab)[2..] == ["Left out by remark: Customized", "Left out singly"]
  tab.press_in("Bring back", "enter")
  expect said(tab)
    == ["Leave out everywhere", "Left out of comparisons", "Left out by remark: Customized"]
  expect tab.is_focused("Leave out everywhere")
  toggle_remarks(tab, [:customized])
  expect said(tab) == ["Leave out everywhere"] and neighbor.texts(css("#usual")) == ["$13,213"]
}

test "a double click on a car's own button acts once" {
  tab = open_tab("/cars/374")
  tab.resize(each(320, 1280), 700)
  tab.double_click("Leave out everywhere")
  expect said(tab)[0] == "Bring back"
  wait(1s)
  tab.double_click("Bring back")
  expect said(tab) == ["Leave out everywhere"]
}
