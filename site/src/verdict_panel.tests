import test_tabs { css, open_tab }

with test_tabs

test "on a phone, the asking and usual prices stand well apart" {
  tab = open_tab("/cars/{each(173, 1348)}")
  for width in [320, 360, 390] {
    tab.resize(width, 800)
    (asking, usual) = (tab.bounding_box(css("#asking")), tab.bounding_box(css("#usual")))
    expect asking.x + asking.width + 20.0 < usual.x and asking.y == usual.y
    expect not tab.overflows_horizontally(css("[aria-label=Verdict], dd"))
  }
}
