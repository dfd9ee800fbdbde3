import test_tabs { css, open_tab }

with test_tabs

test "at any width, a row's five sums stand apart on one line, with nothing to scroll to" {
  set_time_limit(120s)

  // Car 462 has the longest sums of all, and car 187 has mileages of six digits.
  tab = open_tab("/cars/{each(462, 187)}")
  for width in [320, 390, 640, 735, 736, 1152, 1280] {
    tab.resize(width, 800)
    expect not tab.overflows_horizontally(css(":has(table), td"))
    for row in tab.bounding_boxes(css(".sum")).chunks(5) {
      for i in 1..5 {
        expect row[i - 1].x + row[i - 1].width + 3.0 < row[i].x
        expect (row[i].y - row[0].y).abs() < 1.0 and (row[i].height - row[0].height).abs() < 1.0
      }
    }
  }
}
