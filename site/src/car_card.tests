import test_tabs { BrowserTab, css, open_blank_tab }
import ./made_up

with test_tabs

// Searches for a car, and returns its card's verdict, its gap and any warning.
fn card_for(tab: BrowserTab, id: Int) -> List<Text> {
  car = made_up.listings()[id - 1]
  tab.visit("/?model={car.model.name}&age={car.age()}&miles={car.miles}&budget={car.price}")
  tab.texts(css(".car:has(a[href^='/cars/{id}?']) :is(.verdict, .gap, .dissent)"))
}

test "a card doesn't warn of a fair price, or when no more than half are cheaper" {
  tab = open_blank_tab()

  // 8 of 12 are cheaper, then 1 of 6, and then 4 of 8.
  expect card_for(tab, 1464) == ["Fair price", "$48 (0%) below the usual $13,148"]
  expect card_for(tab, 460) == ["Good price", "$678 (9%) below the usual $7,378"]
  expect card_for(tab, 494) == ["Good price", "$267 (5%) below the usual $5,767"]
}

test "a good price's card warns that most are cheaper, until a strike makes it fair" {
  tab = open_blank_tab()
  expect card_for(tab, 557)
    == ["Good price", "$613 (5%) below the usual $13,213", "But 7 of these 12 are cheaper"]
  tab.visit("/cars/557")
  tab.click("Strike out car 2")
  expect card_for(tab, 557) == ["Fair price", "$300 (2%) below the usual $12,900"]
}

test "a high price's card warns once a strike leaves most of them dearer" {
  tab = open_blank_tab()
  expect card_for(tab, 887) == ["High price", "$1,007 (6%) above the usual $17,043"]
  tab.visit("/cars/887")
  tab.click("Strike out car 1")
  expect card_for(tab, 887)
    == ["High price", "$781 (5%) above the usual $17,269", "But 6 of these 11 cost more"]
}
