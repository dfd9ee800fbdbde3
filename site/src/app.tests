import test_tabs { css, open_tab }
import ./helpers { open_further, open_without, verdict }

with test_tabs

test "an unknown address leads back to the search" {
  tab = open_tab("/boats")
  expect tab.is_visible("There's no car here.")
  tab.click("Browse all cars")
  expect tab.is_visible("2,000 cars")
}

test "the method is explained with the rules' own numbers, and can be closed" {
  tab = open_tab("/")
  tab.click("How it works")
  expect tab.has_text(css("dialog"), "7% for every year that it's older, and 3% for every 10,000")
  expect tab.has_text(css("dialog"), "up 5% for every level that its trim is lower, and down")
  expect tab.has_text(css("dialog"), "only this car's estimate, and nothing takes its place")
  expect tab.has_text(css("dialog"), "as though it weren't listed, so the next closest takes its")
  expect tab.has_text(css("dialog"), "up to 8 rows, with the closest other listings of the same")
  expect tab.has_text(css("dialog"), "within 4 years and 60,000 mi.")
  tab.press("escape")
  expect tab.count(css("dialog")) == 0
  tab.click("How it works")
  tab.click("Got it")
  expect tab.count(css("dialog")) == 0
}

test "no screen scrolls sideways, from a small phone to a laptop" {
  set_time_limit(120s)
  tab = open_without(each<List<Int>>([], [1910, 1069, 1635]), "/")
  for id in [335, 1484] { open_further(id).close() }
  for address in ["/", "/cars/1910", "/cars/459", "/cars/158", "/cars/335", "/cars/1484"] {
    tab.visit(address)
    for width in [320, 660, 840, 1160] {
      tab.resize(width, 800)
      expect not tab.overflows_horizontally(css("html"))
    }
  }
}

test "on a phone, the filters unfold, and the verdict is in view from the last comparison" {
  tab = open_tab("/")
  tab.resize(390, 800)
  expect not tab.is_visible(css(".controls"))
  tab.click("Show filters")
  expect tab.is_visible(css(".controls"))
  tab.click("Pickup")
  tab.click(css(".car:first-child a"))
  tab.click("Strike out car 12")
  expect 0.0 < tab.bounding_box(css("#usual")).y < 100.0
}

test "an address that was edited by hand does no harm" {
  tab = open_tab("/?body=suv&body=suv&budget=999999999999")
  expect tab.is_visible("531 cars")
  tab.visit("/?budget=-1&age=-1&miles=0")
  expect tab.is_visible("0 cars")
  tab.visit("/?sort=color&budget=lots&model=zeppelin")
  expect tab.is_visible("2,000 cars")
}

test "pressing things at random breaks nothing" {
  set_time_limit(120s)
  open_tab("/").run_random_steps(40)
  open_tab("/cars/49").run_random_steps(40)
  open_without([1555, 638, 49], "/cars/49").run_random_steps(40)
}

test "pressing things at random breaks nothing while looking further" {
  set_time_limit(120s)
  open_further(123).run_random_steps(40)
}

test "the verdict doesn't hide a row that's reached by the keyboard" {
  tab = open_tab("/cars/158")
  tab.resize(1024, 700)
  tab.focus("Strike out car 12")
  for _ in 0..21 { tab.press("shift+tab") }
  expect tab.is_focused("Strike out car 5")
  verdict = tab.bounding_box(css("[aria-label=Verdict]"))
  expect not tab.bounding_box("Strike out car 5").overlaps(verdict)
}

test "each of a car's controls is in view when it has the focus, going down or back up" {
  set_time_limit(180s)

  // With its first comparison left out, the verdict has another line. Looking further, as for car
  // 123, adds a warning too.
  (id, rows, singles) =
    each<(Int, Int, List<Int>)>((158, 12, []), (158, 12, [1635]), (123, 8, []), (123, 8, [1052]))
  tab = open_without(singles, "/cars/{id}")
  if id == 123 { tab.click("Look further") }
  (width, height) = each((320, 568), (1024, 700), (1280, 600))
  tab.resize(width, height)
  tab.focus("Back to results")
  var hidden = List<Text>()
  for (key, last) in [("tab", "Strike out car {rows}"), ("shift+tab", "Back to results")] {
    while not tab.is_focused(last) {
      tab.press(key)

      // The table as a whole is a stop too, and may be taller than the window.
      focused = css(":is(a, button):focus")
      if tab.count(focused) == 0 { continue }
      (box, verdict) = (tab.bounding_box(focused), tab.bounding_box(css("[aria-label=Verdict]")))
      if box.overlaps(verdict) or not 0.0 < box.y + box.height / 2.0 < F64(height) {
        hidden.push(tab.name_of(focused))
      }
    }
  }

  expect hidden == []
}

test "the tab's title names the screen" {
  (address, title) = each(
    ("/", "Used Cars Fairly Priced"),
    ("/cars/541", "2016 Kessa Heron · Used Cars Fairly Priced"),
    ("/cars/9999", "Not found · Used Cars Fairly Priced"),
  )
  expect open_tab(address).title() == title
}

test "the example in README.md runs as shown" {
  tab = open_tab("/")
  expect tab.is_visible("2,000 cars")
  tab.type("Model", "pip")
  expect tab.texts(css(".car:first-child :is(h3, .asking)")) == ["2021 Arlo Pip", "$7,300"]
  tab.click(css(".car:first-child a"))
  expect verdict(tab) == ["$9,694", "Great price", "$2,394 (25%) below the usual price"]
  expect tab.count(css("td .adjusted")) == 12
  expect tab.has_text(css(".about"), "Base") and tab.has_text(css("tr:nth-child(9)"), "Premium")
  tab.click("Strike out car 9")
  expect tab.texts(css("#usual, #basis")) == ["$9,639", "$9,694 before you struck out 1"]
  tab.click("Restore all")
  expect verdict(tab)[0] == "$9,694"
}
