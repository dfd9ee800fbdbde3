// The figures here were worked out from the raw listings, apart from the page's code.
import test_tabs { BrowserTab, css, open_tab }
import ./helpers { percent_of }

with test_tabs

fn result_count(tab: BrowserTab) -> Text { tab.texts(css("#result-count"))[0] }

test "each filter narrows the search, and they all survive a reload" {
  tab = open_tab("/")
  tab.click("SUV")
  tab.click("Wagon")
  expect result_count(tab) == "736 cars"
  tab.type("Budget", "20000")
  expect result_count(tab) == "531 cars"
  tab.type("Age", "6")
  expect result_count(tab) == "107 cars"
  tab.type("Mileage", "60000")
  tab.reload()
  expect result_count(tab) == "54 cars"
  expect tab.texts(css(".wording")) == ["Up to $20,000", "Up to 6 years", "Up to 60,000 mi"]
  expect tab.texts(css(".bodies small")) == ["131", "72", "24", "30", "10", "4"]
  expect tab.texts(css(".car .gap"))[0] == "$3,938 (19%) below the usual $20,738"
  tab.click("SUV")
  expect result_count(tab) == "24 cars"
}

test "a car keeps its estimate when the filters hide every other car" {
  tab = open_tab("/")
  tab.type("Model", "pip")
  tab.type("Serious damage", "only")
  expect result_count(tab) == "17 cars"
  tab.type("Serious damage", "hide")
  tab.type("Budget", "8000")
  tab.type("Age", "6")
  expect result_count(tab) == "1 car"
  expect tab.texts(css(".car .gap")) == ["$2,394 (25%) below the usual $9,694"]
}

test "a slider's last stop, or any model, lifts that filter" {
  tab = open_tab("/?budget=9000&miles=50000&age=3&model=pip")
  tab.type("Budget", "61000")
  tab.type("Mileage", "200000")
  tab.type("Age", "14")
  tab.type("Model", "")
  expect result_count(tab) == "2,000 cars" and tab.is_disabled("Reset")
}

test "the budget goes to $60,000" {
  tab = open_tab("/")
  tab.type("Budget", "45000")
  expect result_count(tab) == "1,999 cars"
  tab.type("Budget", "60000")
  expect result_count(tab) == "2,000 cars" and tab.is_visible("Up to $60,000")
}

test "a slider's bars count the cars that the other filters allow" {
  tab = open_tab("/?model=lampo&age=5")
  expect tab.count(css(".limit:nth-of-type(3) .within")) == 5

  // Three of these are five years old, and the commonest age is ten, with five.
  expect tab.attribute(css(".limit:nth-of-type(3) .bars :nth-child(5)"), "style") == "height: 60%;"
}

test "a changed filter goes back to the first page, and Reset keeps the order" {
  tab = open_tab("/?sort=price&page=3&body=suv")
  tab.click("Reset")
  expect tab.address() == "/?sort=price"
}

test "filters that find nothing offer a way back" {
  tab = open_tab("/?budget=1000")
  expect result_count(tab) == "0 cars" and tab.is_visible("No car fits all of these filters.")
  tab.click("Show all cars")
  expect result_count(tab) == "2,000 cars"
}

test "the bars past a limit show what raising it would find" {
  tab = open_tab("/?budget=10000&miles=60000")
  (budget, mileage) = (".limit:nth-of-type(2) .bars", ".limit:nth-of-type(4) .bars")
  expect [8, 15, 30].map(n => percent_of(tab, "{budget} :nth-child({n})", "height")) == [5, 59, 40]
  expect [5, 9, 16].map(n => percent_of(tab, "{mileage} :nth-child({n})", "height")) == [9, 60, 73]
}

test "a negative limit counts as Any" {
  tab = open_tab("/?budget=-5&age=-1&miles=-1")
  expect tab.texts(css(".wording")) == ["Any", "Any", "Any"]
  expect result_count(tab) == "2,000 cars" and tab.is_disabled("Reset")
  tab.visit("/?budget=-5&body=suv")
  expect result_count(tab) == "531 cars"
}

test "zero is a limit" {
  (name, wording) = each(("budget", "Up to $0"), ("age", "Up to 0 years"), ("miles", "Up to 0 mi"))
  tab = open_tab("/?{name}=0")
  expect result_count(tab) == "0 cars" and tab.is_visible(wording)
}

// The values of the Model list's options. Any's is empty.
fn models_listed(tab: BrowserTab) -> List<Text> {
  options = "aside label:first-of-type option"
  List.filled_by(tab.count(css(options)), i => {
    tab.attribute(css("{options}:nth-child({i + 1})"), "value") else panic("it has no value")
  })
}

test "the Model list follows the bodies" {
  tab = open_tab("/")
  expect models_listed(tab).size == 16
  tab.click("Pickup")
  expect models_listed(tab) == ["", "anvil", "drover"]
  tab.click("Coupe")
  expect models_listed(tab) == ["", "anvil", "drover", "merlin", "lampo"]
  tab.click("Reset")
  expect models_listed(tab).size == 16
}

test "a model that the bodies rule out stays chosen and listed, until another is chosen" {
  is_from_address = each(true, false)
  tab = open_tab(if is_from_address { "/?body=pickup&model=pip" } else { "/?model=pip" })
  if not is_from_address { tab.click("Pickup") }
  expect models_listed(tab) == ["", "pip", "anvil", "drover"]
  expect tab.value("Model") == "pip" and result_count(tab) == "0 cars"
  tab.type("Model", "anvil")
  expect models_listed(tab) == ["", "anvil", "drover"] and tab.value("Model") == "anvil"
  tab.click("Pickup")
  expect models_listed(tab).size == 16 and tab.value("Model") == "anvil"
}
