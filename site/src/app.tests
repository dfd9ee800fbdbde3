import test_tabs { css, open_tab }

test "an unknown address leads back to the search" with test_tabs {
  tab = open_tab("/boats")
  expect tab.is_visible("There's no car here.")
  tab.click("Browse all cars")
  expect tab.is_visible("2,000 cars")
}

test "the method is explained with the rules' own numbers, and can be closed" with test_tabs {
  tab = open_tab("/")
  tab.click("How it works")
  expect tab.has_text(css("dialog"), "7% for every year that it's older, and 3% for every 10,000")
  tab.press("escape")
  expect tab.count(css("dialog")) == 0
  tab.click("How it works")
  tab.click("Got it")
  expect tab.count(css("dialog")) == 0
}
