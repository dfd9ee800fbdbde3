// The figures here were worked out from the raw listings, apart from the page's code.
import test_tabs { BrowserTab, css, open_tab }

with test_tabs

fn verdict(tab: BrowserTab) -> List<Text> { tab.texts(css("#usual, .outcome .verdict, #gap")) }

test "an opened car has the estimate on its card, though its comparisons are all over budget" {
  tab = open_tab("/?budget=8000&age=6&model=pip&damage=hide")
  tab.click("2021 Arlo Pip")
  expect tab.texts(css("h1, #asking")) == ["2021 Arlo Pip", "$7,300"]
  expect verdict(tab) == ["$10,222", "Great price", "$2,922 (29%) below the usual price"]
  expect tab.count(css("td .adjusted")) == 12
  expect tab.has_text(css("#scope"), "Arlo Pip listings without serious damage")
}

test "a dear car is said to be above the usual price" {
  expect verdict(open_tab("/cars/9"))
    == ["$27,316", "High price", "$2,784 (10%) above the usual price"]
}

test "a damaged car's table has only damaged cars, and shows each sum" {
  tab = open_tab("/cars/49")
  expect tab.count(css("td .danger")) == 6
  expect tab.has_text(css("#scope"), "listings that also have serious damage")
  expect tab.texts(css("td a"))[..2] == ["2022 · 48,360 mi", "2024 · 42,177 mi"]
  expect tab.texts(css("td .asking"))
    == ["$11,050", "$11,550", "$8,500", "$9,800", "$8,900", "$9,150"]
  expect tab.texts(css("td .for-year"))
    == ["+$773", "−$808", "+$1,190", "+$1,372", "+$1,246", "+$1,921"]
  expect tab.texts(css("td .for-miles")) == ["−$245", "−$470", "+$126", "+$314", "+$369", "+$469"]
  expect tab.texts(css("td .adjusted"))
    == ["$11,578", "$10,272", "$9,816", "$11,486", "$10,515", "$11,540"]
}

test "a car with too few comparisons shows those it has, and no verdict" {
  tab = open_tab("/cars/755")
  expect verdict(tab) == ["Unknown", "No verdict", "Only 3 similar cars listed. A verdict needs 5."]
  expect tab.texts(css("td .adjusted")) == ["$3,202", "$3,096", "$2,944"]
  tab.visit("/cars/459")
  expect verdict(tab) == ["Unknown", "No verdict", "No similar cars listed. A verdict needs 5."]
  expect tab.is_visible("No listed car is close enough to compare.")
}

test "the search is as it was left, after going from a car to one of its comparisons" {
  tab = open_tab("/?model=pip&budget=8000")
  tab.click("2021 Arlo Pip")
  tab.click("2022 · 74,574 mi")
  expect tab.texts(css("h1, #asking")) == ["2022 Arlo Pip", "$12,050"]
  tab.click("Back to results")
  expect tab.address() == "/?model=pip&budget=8000"
}

test "an address that names no car says so" {
  expect open_tab("/cars/2001").is_visible("There's no car here.")
  expect open_tab("/cars/pip").is_visible("There's no car here.")
}
