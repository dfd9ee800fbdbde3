// The figures here are the owner's.
import test_tabs { BrowserTab, css, open_tab, wait }
import ./helpers {
  bring_all_back, card_of, dot_counts, is_in_view, linked_ids, open_without, toggle_remarks,
}

with test_tabs

fn usual(tab: BrowserTab) -> Text { tab.texts(css("#usual"))[0] }

test "either screen has a box for each remark, with its count, and none is ticked at first" {
  tab = open_tab(each("/", "/cars/557"))
  tab.click("Your comparisons")
  expect tab.texts(css("dialog label > :is(span, small)")).chunks(2).map(it => it.join(": ")) == [
    "One owner: 250 listings",
    "Service records: 242 listings",
    "Moving, must sell: 92 listings",
    "Customized: 64 listings",
    "Former rental: 95 listings",
    "Needs a clutch: 47 listings",
  ]
  expect tab.count(css("dialog :checked")) == 0 and tab.is_disabled("Bring all back")
  tab.press("escape")
  expect tab.count(css("dialog")) == 0 and tab.is_focused("Your comparisons")
}

test "ticking a remark changes the ranking and the overview at once, and hides no car" {
  set_time_limit(120s)
  tab = open_tab("/")
  tab.click("Your comparisons")
  tab.click(css("[name=customized]"))
  expect tab.texts(css("#result-count")) == ["2,000 cars"] and tab.address() == "/"
  for i, (id, price) in [(1069, "$9,694"), (1348, "$31,146"), (694, "$9,621"), (842, "$17,555")] {
    gap = tab.texts(css(".car:nth-child({i + 1}):has([href='/cars/{id}']) .gap"))
    expect gap.size == 1 and gap[0].ends_with("the usual {price}")
  }

  expect dot_counts(tab).sum() == 2000 - 99
}

test "a ticked remark outlasts a budget, Reset and a reload, and counts in a second tab" {
  set_time_limit(120s)
  tab = open_tab("/?model=osprey&age=8&miles=94569&budget=13000")
  toggle_remarks(tab, [:customized])
  expect tab.texts(css("{card_of(557)} :is(.verdict, .gap, .dissent)"))
    == ["Fair price", "$308 (2%) below the usual $12,908"]
  tab.click("Reset")
  tab.visit("/cars/557")
  expect usual(tab) == "$12,908"
  tab.reload()
  expect usual(tab) == "$12,908" and usual(open_tab("/cars/557")) == "$12,908"
  tab.click("Your comparisons")
  expect tab.texts(css("label:has(:checked) span")) == ["Customized"]
}

test "two tabs share their remarks, and neither loses the other's" {
  set_time_limit(120s)
  (first, second) = (open_tab("/cars/49"), open_tab("/cars/49"))
  for tab in [first, second] { tab.click("Your comparisons") }
  first.click(css("[name=ex_rental]"))
  expect usual(second) == "$10,867"
  second.click(css("[name=serviced]"))
  for tab in [first, second] {
    expect tab.texts(css("label:has(:checked) span")) == ["Service records", "Former rental"]
  }

  first.click("Bring all back")
  expect first.is_focused("Done")
  expect usual(second) == "$10,692" and second.count(css("dialog :checked")) == 0
}

test "a tab that hasn't yet heard of another's choice doesn't undo it" {
  tab = open_tab("/cars/49")
  tab.store(:unsent, "left-out", `{"remarks":["ex_rental"]}`, is_heard: false)
  toggle_remarks(tab, [:serviced])
  expect tab.count(css("tbody tr")) == 4
}

test "saved choices that can't be read are ignored, and cost no strike" {
  tab = open_tab("/cars/557")
  tab.click("Strike out car 2")
  tab.store(:unsent, "left-out", "not JSON")
  tab.reload()
  expect usual(tab) == "$12,900"
  toggle_remarks(tab, [:customized])
  expect usual(tab) == "$12,908"
}

test "a remark still counts when the browser has no room to save it" {
  tab = open_tab("/cars/49")
  tab.set_storage_full(true)
  toggle_remarks(tab, [:ex_rental, :serviced])
  expect tab.count(css("tbody tr")) == 4
}

test "a strike is hidden with its car, and returns with it unless all were restored" {
  tab = open_tab("/cars/557")
  tab.click("Strike out car 2")
  expect usual(tab) == "$12,900"
  toggle_remarks(tab, [:customized])
  expect tab.texts(css("#usual, #basis")) == ["$12,908", "Average of 12 adjusted prices"]
  expect tab.count(css(".struck, .disc[aria-pressed='true']")) == 0
  expect tab.is_disabled("Restore all")
  tab.hover("Strike out car 10")
  expect tab.has_text(css("#readout"), "Striking it out makes the usual price $12,693.")
  tab.click("Strike out car 10")
  expect tab.attribute(css(".struck a"), "href") == "/cars/1057"
  expect tab.texts(css("#usual, #basis")) == ["$12,693", "$12,908 before you struck out 1"]

  restores = each(false, true)
  if restores {
    tab.click("Restore all")
    expect usual(tab) == "$12,908"
  }

  bring_all_back(tab)
  expect tab.texts(css("#usual, .struck .index")).join(" ")
    == if restores { "$13,213" } else { "$12,663 2 11" }
}

test "the cars left out singly are listed, and a link opens one with the search kept" {
  // There's no car 9999.
  tab = open_without([1637, 9999], "/cars/374?model=osprey")
  tab.click("Leave out everywhere")
  tab.reload()
  tab.click("Your comparisons")
  expect linked_ids(tab, "#singles li") == [1637, 374]
  tab.click(css("#singles li:first-child a"))
  expect tab.address() == "/cars/1637?model=osprey" and tab.count(css("dialog")) == 0
  expect tab.is_visible("Left out of comparisons")
}

test "bringing all back clears remarks and singles, and keeps the strikes" {
  tab = open_without([1637], "/cars/557")
  tab.click("Strike out car 2")
  toggle_remarks(tab, [:customized, :ex_rental])
  bring_all_back(tab)
  tab.reload()
  tab.click("Your comparisons")
  expect tab.count(css("#singles li, dialog :checked")) == 0 and usual(tab) == "$12,900"
}

test "as a long list empties, the focus stays in view on the nearest row, and then on the section" {
  var ids = List.filled_by(12, i => i + 1)
  tab = open_without(ids, "/cars/557")
  tab.resize(320, 568)
  tab.click("Your comparisons")
  bottom = tab.bounding_box(css("dialog footer")).y
  tab.focus(css("#singles li:nth-child(7) button"))
  while not ids.is_empty() {
    place = min(7, ids.size)
    expect tab.is_focused(css("#singles li:nth-child({place}) button"))
    expect is_in_view(tab, css(":focus"), 0.0, bottom)
    tab.press("enter")
    _ = ids.remove(place - 1)
    expect linked_ids(tab, "#singles li") == ids
  }

  expect tab.is_focused(css("#singles")) and is_in_view(tab, css(":focus"), 0.0, bottom)
}

test "a double click brings back one car, and not the next as well" {
  tab = open_without([374, 1637, 810], "/cars/557")
  tab.resize(each(320, 1280), 800)
  tab.click("Your comparisons")
  for left in [2, 1, 0] {
    wait(1s)
    tab.double_click(css("#singles li:first-child button"))
    expect tab.count(css("#singles li")) == left and tab.count(css("#singles:focus-within")) == 1
  }
}
