import test_tabs { BrowserTab, css, open_tab }
import ./helpers { middle, narrow_search }

with test_tabs

// Returns the labels across a chart that come within a pixel of the one before.
fn touching_labels(tab: BrowserTab) -> List<Text> {
  (labels, boxes) = (tab.texts(css(".x-tick span")), tab.bounding_boxes(css(".x-tick span")))
  var touching = List<Text>()
  for i in 1..boxes.size {
    if boxes[i].x < boxes[i - 1].x + boxes[i - 1].width + 1.0 { touching.push(labels[i]) }
  }

  touching
}

test "on a small phone, no two year labels touch" {
  (id, shown) = each((173, "’18 ’19 ’20 ’21"), (166, "’16 ’17 ’18 ’19 ’20"), (999, "’19 ’20"))
  tab = open_tab("/cars/{id}")
  tab.resize(320, 800)
  tab.click("By year")
  expect touching_labels(tab) == []
  expect tab.texts(css(".x-tick span")).join(" ") == shown
}

test "on a small phone, no two of the overview's prices touch" {
  // The cars with a verdict here are at $19,500 and $19,550.
  tab = open_tab("/?model=tind&age=9&budget=20000")
  expect tab.texts(css(".x-tick span")).size == 6
  tab.resize(320, 800)
  expect touching_labels(tab) == []
  expect tab.texts(css(".x-tick span")) == ["$19,500", "$19,520", "$19,540"]
  tab.visit("/?model=anvil&age=9&miles=51093&budget=24500")
  expect touching_labels(tab) == []
}

type CarId = Int where 1 <= it <= 2000
type PhoneWidth = Int where 320 <= it <= 480

test "a plot's labels never touch, and each year's is under that year's cars" (
  id: CarId,
  phone: PhoneWidth,
) {
  set_time_limit(120s)
  tab = open_tab("/cars/{id}")
  if tab.is_visible("No listed car is close enough to compare.") { return }
  tab.resize(phone, 800)
  expect touching_labels(tab) == []
  tab.click("By year")

  // The heading and the rows begin with a year, and are in the same order as the marks.
  years = tab.texts(css("h1, td a")).map(title => "’{title[2..4]}")
  for width in [320, Int(phone), 1160] {
    tab.resize(width, 800)
    expect touching_labels(tab) == []
    marks = tab.bounding_boxes(css(".mark.diamond, .mark.disc"))
    plotted = List.filled_by(marks.size, i => (middle(marks[i]), years[i]))
    above = tab.bounding_boxes(css(".x-tick span"))
      .filter_map(label => plotted.min_by(((x, _)) => (x - middle(label)).abs()))
    expect tab.texts(css(".x-tick span")) == above.map(((_, year)) => year)
  }

  // A laptop has room for them all.
  expect Set.of(tab.texts(css(".x-tick span"))) == Set.of(years)
}

test "the overview's prices never touch, however narrow the search" (id: CarId, phone: PhoneWidth) {
  set_time_limit(120s)
  tab = open_tab(narrow_search(id))
  if tab.count(css(".scatter")) == 0 { return }
  for width in [320, Int(phone), 1024] {
    tab.resize(width, 800)
    expect touching_labels(tab) == []
  }
}
