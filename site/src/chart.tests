import test_tabs { BrowserTab, css, open_tab }

with test_tabs

// Returns the labels across a chart that come within a pixel of the one before.
fn touching_labels(tab: BrowserTab) -> List<Text> {
  (labels, boxes) = (tab.texts(css(".x-tick span")), tab.bounding_boxes(css(".x-tick span")))
  var touching = List<Text>()
  for i in 1..boxes.size {
    if boxes[i].x < boxes[i - 1].x + boxes[i - 1].width + 1.0 { touching.push(labels[i]) }
  }

  touching
}

test "on a small phone, no two year labels touch" {
  set_time_limit(120s)
  tab = open_tab("/cars/{each(173, 166)}")
  tab.resize(320, 800)
  tab.click("By year")
  expect touching_labels(tab) == []
}

test "on a small phone, no two of the overview's prices touch" {
  set_time_limit(120s)

  // The cars with a verdict here are at $19,500 and $19,550.
  tab = open_tab("/?model=tind&age=9&budget=20000")
  tab.resize(320, 800)
  expect touching_labels(tab) == []
}
