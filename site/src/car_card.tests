import test_tabs { BrowserTab, css, open_blank_tab, open_tab }
import ./cars { Remark }
import ./helpers { search_for, toggle_remarks }

with test_tabs

// Searches for a car, and returns its card's verdict, its gap and any warning.
fn card_for(tab: BrowserTab, id: Int) -> List<Text> {
  tab.texts(css("{search_for(tab, id)} :is(.verdict, .gap, .dissent)"))
}

// The same, with what the card says of the buyer's choices.
fn whole_card_for(tab: BrowserTab, id: Int) -> List<Text> {
  tab.texts(css("{search_for(tab, id)} :is(.verdict, .gap, .basis, .dissent, .left-out)"))
}

test "a card doesn't warn of a fair price, or when no more than half are cheaper" {
  tab = open_blank_tab()

  // 8 of 12 are cheaper, then 1 of 6, and then 4 of 8.
  expect card_for(tab, 1464) == ["Fair price", "$48 (0%) below the usual $13,148"]
  expect card_for(tab, 460) == ["Good price", "$678 (9%) below the usual $7,378"]
  expect card_for(tab, 494) == ["Good price", "$267 (5%) below the usual $5,767"]
}

test "a good price's card warns that most are cheaper, until a strike makes it fair" {
  tab = open_blank_tab()
  expect card_for(tab, 557)
    == ["Good price", "$613 (5%) below the usual $13,213", "But 7 of these 12 are cheaper"]
  tab.visit("/cars/557")
  tab.click("Strike out car 2")
  expect card_for(tab, 557) == ["Fair price", "$300 (2%) below the usual $12,900"]
}

test "a high price's card warns once a strike leaves most of them dearer" {
  tab = open_blank_tab()
  expect card_for(tab, 887) == ["High price", "$1,007 (6%) above the usual $17,043"]
  tab.visit("/cars/887")
  tab.click("Strike out car 1")
  expect card_for(tab, 887)
    == ["High price", "$781 (5%) above the usual $17,269", "But 6 of these 11 cost more"]
}

test "a card counts the listings passed over, after its strikes, and its warning follows" {
  tab = open_tab("/cars/557")
  tab.click("Strike out car 2")
  toggle_remarks(tab, [:customized])
  expect whole_card_for(tab, 557) == [
    "Fair price",
    "$308 (2%) below the usual $12,908",
    "Against 12 similar cars · you left out 1",
  ]
  tab.visit("/cars/557")
  tab.click("Strike out car 10")
  expect whole_card_for(tab, 557)[2]
    == "Against 11 similar cars · you struck out 1 · you left out 1"
}

test "a left-out listing's card says so, and keeps its verdict" {
  tab = open_tab("/cars/1069")
  toggle_remarks(tab, [:must_sell])
  expect whole_card_for(tab, 1069) == [
    "Great price",
    "$2,620 (26%) below the usual $9,920",
    "Against 12 similar cars · you left out 2",
    "Left out of comparisons",
  ]

  toggle_remarks(tab, Remark.all.filter(remark => remark != :must_sell))
  expect whole_card_for(tab, 158) == [
    "High price",
    "$1,026 (5%) above the usual $19,874",
    "Against 12 similar cars · you left out 7",
  ]
  expect whole_card_for(tab, 49)
    == ["No verdict", "Only 4 similar cars left. A verdict needs 5.", "Left out of comparisons"]
}
