import test_tabs { open_tab }

test "an unknown address leads back to the search" with test_tabs {
  tab = open_tab("/boats")
  expect tab.is_visible("There's no car here.")
  tab.click("Browse all cars")
  expect tab.is_visible("2,000 cars")
}
