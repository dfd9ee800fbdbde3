// The figures here were worked out from the raw listings, apart from the page's code.
import test_tabs { css, open_blank_tab, open_tab }
import ./helpers { card_of, only_car_1069, toggle_remarks, verdict }

with test_tabs

test "an opened car has the estimate on its card, though its comparisons are all over budget" {
  tab = open_tab(only_car_1069)
  tab.click("2021 Arlo Pip")
  expect tab.texts(css("h1, #asking")) == ["2021 Arlo Pip", "$7,300"]
  expect verdict(tab) == ["$9,694", "Great price", "$2,394 (25%) below the usual price"]
  expect tab.count(css("td .adjusted")) == 12
  expect tab.has_text(css("#scope"), "Arlo Pip listings without serious damage")
}

test "the market's first and last listings count on both screens, though the filters hide them" {
  // These are compared with listing 1 and listing 2,000.
  (id, query, usual) = each(
    (73, "model=harvest&budget=8050&miles=123460", "$7,945"),
    (33, "model=drover&budget=16000&miles=90046", "$16,779"),
  )
  tab = open_tab("/?{query}")
  expect tab.texts(css("{card_of(id)} .gap"))[0].ends_with("the usual {usual}")
  tab.click(css("{card_of(id)} a"))
  expect verdict(tab)[0] == usual
}

test "a dear car is said to be above the usual price" {
  expect verdict(open_tab("/cars/9"))
    == ["$27,299", "High price", "$2,801 (10%) above the usual price"]
}

test "a damaged car's table has only damaged cars, and shows each sum" {
  tab = open_tab("/cars/49")
  expect tab.count(css("td .danger")) == 6
  expect tab.count(css("td .danger", text: "Structural damage")) == 5
  expect tab.has_text(css("#scope"), "listings that also have serious damage")
  expect tab.has_text(css("#scope"), "adjusted to a 2023 with 55,765 mi and Comfort trim.")
  expect tab.texts(css("td a"))[..2] == ["2022 · 48,360 mi", "2024 · 42,177 mi"]
  expect tab.texts(css("td .asking"))
    == ["$11,050", "$11,550", "$8,500", "$9,800", "$8,900", "$9,150"]
  expect tab.texts(css("td .for-year"))
    == ["+$773", "−$808", "+$1,190", "+$1,372", "+$1,246", "+$1,921"]
  expect tab.texts(css("td .for-miles")) == ["−$245", "−$470", "+$126", "+$314", "+$369", "+$469"]
  expect tab.texts(css("td .for-trim")) == ["−$552", "$0", "$0", "−$490", "+$445", "−$457"]
  expect tab.texts(css("td .adjusted"))
    == ["$11,026", "$10,272", "$9,816", "$10,996", "$10,960", "$11,083"]
  expect verdict(tab)[0] == "$10,692"
}

test "a Premium car's plainer comparisons are marked up, by one level or by two" {
  tab = open_tab("/cars/158")
  expect tab.has_text(css("#scope"), "and Premium trim.")
  expect tab.texts(css("th"))[1..6] == ["Asking", "For year", "For miles", "For trim", "Adjusted"]
  expect tab.texts(css("tr:nth-child(1) .sum")) == ["$19,250", "$0", "−$82", "+$962", "$20,130"]
  expect tab.texts(css("tr:nth-child(6) .sum")) == ["$17,250", "$0", "+$513", "+$1,725", "$19,488"]
  expect verdict(tab) == ["$20,701", "Fair price", "$199 (1%) above the usual price"]
}

test "a car with too few comparisons shows those it has, and no verdict" {
  tab = open_tab("/cars/755")
  expect verdict(tab) == ["Unknown", "No verdict", "Only 3 similar cars listed. A verdict needs 5."]
  expect tab.texts(css("td .adjusted")) == ["$3,037", "$2,944", "$2,774"]
  expect tab.texts(css("#basis")) == ["Too few cars to say"]
  tab.click("Strike out car 1")
  expect tab.texts(css("#basis")) == ["Too few cars to say"]
  expect tab.has_text(css("#readout"), "Restoring it leaves too few cars for a verdict.")
  tab.visit("/cars/459")
  expect verdict(tab) == ["Unknown", "No verdict", "No similar cars listed. A verdict needs 5."]
  expect tab.is_visible("No listed car is close enough to compare.")
}

test "the search is as it was left, after going from a car to one of its comparisons" {
  tab = open_tab("/?model=pip&budget=8000")
  tab.click("2021 Arlo Pip")
  tab.click("2022 · 74,574 mi")
  expect tab.texts(css("h1, #asking")) == ["2022 Arlo Pip", "$12,050"]
  tab.click("Back to results")
  expect tab.address() == "/?model=pip&budget=8000"
}

test "an address that names no car says so" {
  expect open_tab("/cars/2001").is_visible("There's no car here.")
  expect open_tab("/cars/pip").is_visible("There's no car here.")
}

test "striking out comparisons moves the estimate, and restoring them brings it back" {
  tab = open_tab("/cars/1069")
  expect tab.texts(css("#basis")) == ["Average of 12 adjusted prices"]
  tab.click("Strike out car 9")
  tab.click("Strike out car 3")
  expect verdict(tab) == ["$9,607", "Great price", "$2,307 (24%) below the usual price"]
  expect tab.texts(css("#basis")) == ["$9,694 before you struck out 2"]
  expect tab.texts(css("td .struck .index")) == ["3", "9"]
  tab.click("Restore car 3")
  expect verdict(tab)[0] == "$9,639"
  tab.click("Restore all")
  expect verdict(tab)[0] == "$9,694" and tab.is_disabled("Restore all")
}

test "striking out too many takes the verdict away" {
  tab = open_tab("/cars/49")
  tab.click("Strike out car 1")
  expect verdict(tab)[0] == "$10,625"
  tab.click("Strike out car 2")
  expect verdict(tab) == ["Unknown", "No verdict", "Only 4 similar cars left. A verdict needs 5."]
  for number in 3..=6 { tab.click("Strike out car {number}") }
  expect verdict(tab) == ["Unknown", "No verdict", "No similar cars left. A verdict needs 5."]
}

test "a sorted table strikes out the car in the row that was pressed" {
  tab = open_tab("/cars/49")
  tab.click("Adjusted")
  expect tab.texts(css("td .index")) == ["3", "2", "5", "4", "1", "6"]
  tab.click(css("tbody tr:first-child .toggle"))
  expect verdict(tab)[0] == "$10,867"
}

test "a strike is kept, and moves the car in the results" {
  tab = open_tab("/")
  tab.click(css(".car:nth-child(2) a"))
  tab.click("Strike out car 11")
  tab.click("Back to results")
  expect tab.texts(css(".car h3"))[1..4]
    == ["2020 Kessa Osprey", "2017 Arlo Meridian", "2021 Dunmore Anvil"]
  tab.reload()
  expect tab.texts(css(".car .gap"))[3] == "$7,238 (24%) below the usual $30,788"
  expect tab.texts(css(".car .basis"))[3] == "Against 11 similar cars · you struck out 1"
}

test "two tabs share their strikes, and neither loses the other's" {
  (first, second) = (open_tab("/cars/1069"), open_tab("/cars/1069"))
  first.click("Strike out car 9")
  second.click("Strike out car 3")
  expect verdict(first)[0] == "$9,607" and verdict(second)[0] == "$9,607"
}

test "strikes that the first release saved still count, until they're restored" {
  tab = open_blank_tab()
  tab.store(:local, "strikes", `{"pairs":[{"car":1069,"other":1972}]}`)
  tab.visit("/cars/1069")
  tab.click("Strike out car 9")
  tab.reload()
  expect tab.texts(css("td .struck .index")) == ["3", "9"]
  tab.click("Restore all")
  tab.reload()
  expect verdict(tab)[0] == "$9,694"
}

test "saved strikes that can't be read are ignored" {
  tab = open_tab("/cars/1069")
  tab.click("Strike out car 3")
  tab.store(:local, "strikes", "not JSON")
  tab.store(:unsent, "strikes", "not JSON")
  tab.reload()
  tab.click("Strike out car 9")
  expect verdict(tab)[0] == "$9,639"
}

test "a strike still counts when the browser has no room to save it" {
  tab = open_tab("/cars/1069")
  tab.set_storage_full(true)
  tab.click("Strike out car 9")
  tab.click("Strike out car 3")
  expect verdict(tab)[0] == "$9,607"
}

test "what's worth knowing follows the strikes" {
  tab = open_tab("/cars/49")
  tab.click("Strike out car 1")
  expect tab.texts(css(".caution")) == [
    "This car has serious damage on record, so it's compared only with others that do.",
    "5 of the 5 adjusted prices are above this car's.",
    "There are only just enough comparisons for a verdict.",
  ]
}

test "restoring one car's comparisons leaves another car's strikes" {
  tab = open_tab("/cars/1069")
  tab.click("Strike out car 9")
  tab.visit("/cars/49")
  tab.click("Strike out car 1")
  tab.click("Restore all")
  tab.visit("/cars/1069")
  expect verdict(tab)[0] == "$9,639"
}

test "each verdict has its own name and color, on a car's card and on its screen" {
  (id, query, name, tone) = each(
    (5, "model=drover&age=4&budget=12750", "Great price", "great"),        // 13% below
    (2, "model=finch&age=2&budget=11600", "Good price", "good"),           // 6% below
    (1, "model=harvest&age=11&budget=8800", "Fair price", "fair"),         // 4% below
    (3, "model=finch&age=7&budget=10750", "High price", "high"),           // 10% above
    (240, "model=fjord&miles=88926&budget=16450", "Overpriced", "steep"),  // 12% above
    (74, "model=harvest&age=6&budget=9400", "No verdict", "none"),
  )
  tab = open_tab("/?{query}")
  badge = ".verdict[data-verdict={tone}]"
  expect tab.texts(css("{card_of(id)} {badge}")) == [name]
  tab.click(css("{card_of(id)} a"))
  expect tab.texts(css(".outcome {badge}")) == [name]
}

test "a damaged car's own screen names its damage" {
  expect open_tab("/cars/49").texts(css(".about .danger")) == ["Flood damage"]
}

test "a car at exactly its usual price says so, on its screen and on its card" {
  tab = open_tab("/cars/541")
  expect tab.texts(css("#asking")) == ["$8,750"]
  expect verdict(tab) == ["$8,750", "Fair price", "Exactly the usual price"]
  tab.visit("/?model=heron&budget=8750&miles=130098")
  expect tab.texts(css("{card_of(541)} .gap")) == ["Exactly the usual $8,750"]
}

test "a close call names the strike that changes the verdict, and a drawback is told of last" {
  tab = open_tab("/cars/843")
  expect tab.texts(css(".about .badge, #asking"))
    == ["Cosmetic repair", "Needs a clutch", "$14,900"]
  expect verdict(tab)[..2] == ["$16,974", "Great price"]
  expect tab.texts(css("section:has(.caution) :is(h2, .caution)")) == [
    "Worth knowing",
    "11 of the 12 adjusted prices are above this car's.",
    "It's a close call. Without car 3, it would be “Good price”.",
    "The listing says “Needs a clutch”, which the estimate doesn't allow for.",
  ]
  tab.click("Strike out car 3")
  expect verdict(tab)[..2] == ["$16,823", "Good price"]
}

test "the table sorts by asking price both ways, and the estimate stays" {
  tab = open_tab("/cars/49")
  for numbers in ["3 5 6 4 1 2", "2 1 4 6 5 3"] {
    tab.click(css("th button", text: "Asking"))
    expect tab.texts(css("td .index")).join(" ") == numbers and verdict(tab)[0] == "$10,692"
  }
}

// Buyers' browsers hold these already, so renaming a field in the code mustn't change them.
test "each kind of choice is saved in the form that earlier releases used" {
  tab = open_tab("/cars/123")
  tab.click("Look further")
  tab.click("Strike out car 7")
  tab.click("Leave out everywhere: car 5")
  toggle_remarks(tab, [:must_sell])
  expect tab.stored(:unsent, "strikes") == `{"pairs":[{"car":123,"other":732}]}`
  expect tab.stored(:unsent, "left-out") == `{"remarks":["must_sell"],"singles":[1052]}`
  expect tab.stored(:unsent, "looked-further") == `{"cars":[123]}`
}
