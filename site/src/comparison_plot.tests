// With their margins, car 49's axes run from 39,620 to 75,412 miles, and from $8,191 to $11,809.
import test_tabs { BrowserTab, css, open_tab }
import ./helpers { middle, open_further, percent_of, place_of }

with test_tabs

test "each car is plotted at its mileage, and at its asking and adjusted prices" {
  tab = open_tab("/cars/49")
  expect place_of(tab, ".mark.diamond") == (45, 7)
  expect [1, 2, 6].map(n => place_of(tab, ".ring[data-number='{n}']"))
    == [(24, 79), (7, 93), (93, 27)]
  expect [1, 2, 6].map(n => place_of(tab, "[data-number='{n}'] + .disc"))
    == [(24, 78), (7, 58), (93, 80)]
  stem = ".stem:has(+ [data-number='2'])"
  expect (percent_of(tab, stem, "bottom"), percent_of(tab, stem, "height")) == (58, 35)
  expect tab.texts(css(".y-tick")) == ["$9,000", "$10,000", "$11,000"]
  expect tab.texts(css(".x-tick")) == ["40k", "50k", "60k", "70k"]
  expect percent_of(tab, ".y-tick:first-child", "bottom") == 22
}

test "by year, the cars take a column each, oldest first" {
  tab = open_tab("/cars/49")
  tab.click("By year")
  expect tab.texts(css(".x-tick")) == ["’20", "’21", "’22", "’23", "’24"]
  expect [6, 5, 4, 3, 1, 2].map(n => percent_of(tab, "[data-number='{n}']", "left"))
    == [7, 21, 36, 50, 64, 93]
  expect place_of(tab, ".mark.diamond") == (79, 7)
}

// Car 1069's axes run from 58,635 to 91,489 miles, and from $6,904 to $12,446.
test "all of twelve comparisons are plotted, by mileage and by year" {
  tab = open_tab("/cars/1069")
  rings = List.filled_by(12, i => ".ring[data-number='{i + 1}']")
  dots = rings.map(ring => "{ring} + .disc")
  expect tab.texts(css(".mark.disc")) == List.filled_by(12, i => "{i + 1}")
  expect rings.map(ring => percent_of(tab, ring, "bottom"))
    == [32, 57, 74, 58, 78, 68, 60, 51, 89, 28, 93, 70]
  expect dots.map(dot => percent_of(tab, dot, "bottom"))
    == [23, 47, 55, 50, 66, 54, 56, 39, 61, 26, 65, 61]
  expect place_of(tab, ".mark.diamond") == (56, 7)
  expect percent_of(tab, ".usual-line", "bottom") == 50
  for marks in [rings, dots] {
    expect marks.map(mark => percent_of(tab, mark, "left"))
      == [54, 54, 62, 66, 45, 34, 34, 34, 25, 93, 49, 7]
  }

  // All but car 11 share this car's year.
  tab.click("By year")
  expect tab.texts(css(".x-tick")) == ["’21", "’22"]
  expect place_of(tab, ".mark.diamond") == (27, 7)
  for marks in [rings, dots] {
    expect marks.map(mark => percent_of(tab, mark, "left"))
      == [35, 42, 19, 12, 50, 58, 65, 73, 81, 4, 96, 88]
  }
}

test "pressing dots moves the usual line, takes it away and brings it back" {
  tab = open_tab("/cars/49")
  expect percent_of(tab, ".usual-line", "bottom") == 69
  expect percent_of(tab, ".stem.gap", "height") == 62
  tab.click("Strike car 3, at $9,816")
  expect percent_of(tab, ".usual-line", "bottom") == 74 and tab.is_visible("Restore car 3")
  tab.click("Strike car 1, at $11,026")
  expect tab.count(css(".usual-line, .stem.gap")) == 0
  tab.click("Strike car 3, at $9,816")
  expect percent_of(tab, ".usual-line", "bottom") == 67
}

test "pointing at a dot or a row marks both, and says what a press would do" {
  tab = open_tab("/cars/49")
  tab.hover("Strike out car 3")
  expect tab.texts(css(".disc.pointed, .pointed .index")) == ["3", "3"]
  expect tab.texts(css("#readout"))
    == ["2021 · 60,730 mi · Comfort. Striking it out makes the usual price $10,867."]
  tab.click("Strike out car 3")
  expect tab.has_text(css("#readout"), "Restoring it makes the usual price $10,692.")
  tab.focus("Strike car 1, at $11,026")
  expect tab.has_text(css("#readout"), "Striking it out leaves too few cars for a verdict.")
}

test "a dot foretells its press, and then shows that it's struck out" {
  tab = open_tab("/cars/1069")
  tab.hover("Strike car 9, at $10,302")
  expect tab.texts(css(".disc.pointed, .pointed .index")) == ["9", "9"]
  expect tab.texts(css("#readout"))
    == ["2021 · 66,835 mi · Premium. Striking it out makes the usual price $9,639."]
  tab.click("Strike car 9, at $10,302")
  expect tab.texts(css("#usual, .disc[aria-pressed='true']")) == ["$9,639", "9"]
}

test "each press gives the price that was foretold, from twelve comparisons to none and back" {
  tab = open_tab("/cars/1069")
  var prices = List<Text>()
  for (verb, change) in [("Strike out", "Striking it out"), ("Restore", "Restoring it")] {
    for number in 1..=12 {
      tab.hover("{verb} car {number}")
      foretold = tab.texts(css("#readout"))[0]
      tab.click("{verb} car {number}")
      usual = tab.texts(css("#usual"))[0]
      if usual == "Unknown" {
        expect foretold.ends_with("{change} leaves too few cars for a verdict.")
      } else {
        expect foretold.ends_with("{change} makes the usual price {usual}.")
        prices.push(usual)
      }

      struck = if verb == "Restore" { 12 - number } else { number }
      if struck > 0 {
        expect tab.texts(css("#basis")) == ["$9,694 before you struck out {struck}"]
      }
    }
  }

  expect prices[..7] == ["$9,830", "$9,860", "$9,849", "$9,869", "$9,769", "$9,750", "$9,696"]
  expect prices[7..]
    == ["$9,589", "$9,638", "$9,693", "$9,613", "$9,689", "$9,554", "$9,641", "$9,694"]
}

// Car 158's first and ninth comparisons are less than two pixels apart.
test "the middle of each dot strikes out its own car, however crowded the plot is" {
  tab = open_tab("/cars/158")
  tab.set_reduced_motion(true)
  (width, height, axis) =
    each((1280, 800, "By mileage"), (320, 480, "By mileage"), (320, 480, "By year"))
  tab.resize(width, height)
  tab.click(axis)
  for number in 1..=12 {
    tab.point_at(css("[data-number='{number}'] + .disc"), 11.0, 11.0)
    tab.pointer_down()
    tab.pointer_up()
    expect tab.texts(css("td .struck .index")) == List.filled_by(number, i => "{i + 1}")
  }
}

test "a mark that's nudged aside is tethered to its true place" {
  // Car 1635's own diamond would cover its eighth comparison.
  tab = open_tab("/cars/1635")
  tab.resize(320, 480)
  plot = tab.bounding_box(css(".plot"))
  expect plot.width >= 160.0 and plot.height >= 256.0

  marks = tab.bounding_boxes(css(".mark.diamond, .mark.disc"))
  (stems, tethers) = (tab.bounding_boxes(css(".stem")), tab.bounding_boxes(css(".tether")))
  expect marks.size == 13 and tethers.size == 13
  expect (middle(marks[0]) - middle(marks[8])).abs() >= 15.0
  for i, tether in tethers {
    (drawn, true_place) = (middle(marks[i]), middle(stems[i]))
    expect (tether.x - min(drawn, true_place)).abs() < 0.1
    expect (tether.x + tether.width - max(drawn, true_place)).abs() < 0.1
    expect (tether.y + 0.5 - marks[i].y - marks[i].height / 2.0).abs() < 0.1
  }
}

test "a second press in the same place takes a strike back" {
  tab = open_tab("/cars/49")
  tab.resize(1160, 800)
  tab.click("Strike out car 1")
  tab.point_at(css("[data-number='2'] + .disc"), 11.0, 11.0)
  for struck in ["1 2", "1"] {
    tab.pointer_down()
    tab.pointer_up()
    expect tab.texts(css("td .struck .index")).join(" ") == struck
  }
}

test "at any width, the plot and the rows stay where they are as the verdict changes" {
  set_time_limit(120s)

  // Car 187's mileages have six digits, and so the longest wording.
  tab = open_tab("/cars/{each(158, 187, 1910)}")
  at_first = tops_by_width(tab)
  for number in 1..=8 {
    tab.press_in(css("[data-number='{number}'] + .disc"), "enter")
    expect tops_by_width(tab) == at_first
  }

  expect tab.is_visible("No verdict")
}

test "at any width, nothing moves as strikes take away the warning of a rough estimate" {
  set_time_limit(120s)
  tab = open_further(123)
  if each(false, true) { tab.click("Leave out everywhere: car 5") }
  at_first = tops_by_width(tab)
  for number in 5..=8 {
    expect tab.has_text(css("#rough"), "rough estimate")
    tab.press_in(css("[data-number='{number}'] + .disc"), "enter")
    expect tops_by_width(tab) == at_first
  }

  expect not tab.has_text(css("#rough"), "rough estimate")
}

// The window is too tall to scroll.
fn tops_by_width(tab: BrowserTab) -> List<(Int, List<F64>)> {
  var tops = List<(Int, List<F64>)>()
  for width in [320, 340, 360, 390, 430, 600, 1160, 1280] {
    tab.resize(width, 3000)
    tops.push((width, tab.bounding_boxes(css(".plot, tbody")).map(box => box.y.round())))
  }

  tops
}

test "a row that's reached by the keyboard foretells its own press, wherever the pointer rests" {
  tab = open_tab("/cars/1069")
  tab.hover("Strike out car 3")
  tab.focus("Strike out car 9")
  expect tab.texts(css("#readout"))
    == ["2021 · 66,835 mi · Premium. Striking it out makes the usual price $9,639."]
  tab.press("enter")
  expect tab.texts(css("#usual")) == ["$9,639"]
}

type Gesture = hover | focus | click
type Number = Int where 1 <= it <= 3
data Move { gesture: Gesture, number: Number, is_on_dot: Bool }

test "the car that's marked and foretold is the one that the buyer turned to last" (
  moves: (Move, Move, Move),
) {
  set_time_limit(120s)
  tab = open_tab("/cars/49")
  for move in [moves.0, moves.1, moves.2] {
    row = "tbody tr:nth-child({move.number})"
    target =
      css(if move.is_on_dot { "[data-number='{move.number}'] + .disc" } else { "{row} .toggle" })
    match move.gesture {
      :hover => tab.hover(target)
      :focus if tab.is_focused(target) => continue
      :focus => tab.focus(target)
      :click => tab.click(target)
    }

    expect tab.texts(css(".disc.pointed, .pointed .index")) == List.filled(2, "{move.number}")
    expect tab.texts(css("#readout"))[0].starts_with(tab.texts(css("{row} a"))[0])
  }
}

test "a row keeps its mark as the keyboard scrolls other rows under the pointer" {
  tab = open_tab("/cars/1069")
  tab.resize(1280, 600)
  tab.click("Strike out car 1")
  for number in 2..=12 {
    for _ in 0..3 { tab.press("tab") }
    expect tab.texts(css(".pointed .index")) == ["{number}"]
  }

  expect tab.bounding_box(css("h1")).y < 0.0
  tab.focus("Back to results")
  expect tab.count(css(".pointed")) == 0
}

test "a row that's pressed after a dot is marked" {
  tab = open_tab("/cars/49")
  tab.click("Strike car 1, at $11,026")
  tab.click("Restore car 1")
  expect tab.texts(css(".disc.pointed, .pointed .index")) == ["1", "1"]
}
