import ./cars { Remark }
import ./left_out { LeftOut }
import ./made_up
import ./samples { appraise_with, finch, finches }

// Leaving listings out gives a car other comparisons, and so another plot.
const ticked: List<List<Remark>> = [[], [:customized], Remark.all]

// Each car's appraisal, and for one that can look further, the appraisal that gives.
fn appraisals_of(market: [Car], left_out: LeftOut) -> List<Appraisal> {
  usual = market.map(car => appraise_with(car, market, left_out: left_out))
  further = usual
    .filter(it => it.can_look_further())
    .map(it => appraise_with(it.car, market, left_out: left_out, looks_further: true))
  usual + further
}

// The middles of the diamond and the dots, in pixels from a plot's bottom left corner.
fn middles(appraisal: Appraisal, across: Across, width: F64, height: F64) -> List<(F64, F64)> {
  layout = PlotLayout(appraisal, across)
  var marks = appraisal.comparisons.map(other => (other.car, Int(other.adjusted)))
  marks.push((appraisal.car, appraisal.car.price))
  marks.map(
    ((car, price)) => (
      layout.left(car) * width / 100.0 + F64(layout.nudge(car)),
      layout.prices.position(price) * height / 100.0,
    )
  )
}

// A dot's radius is 11.2 pixels.
fn is_any_covered(points: [(F64, F64)]) -> Bool {
  for i, (x, y) in points {
    if points[..i].any(other => (other.0 - x).hypot(other.1 - y) < 12.0) { return true }
  }

  false
}

test "on no car's plot does one mark cover the middle of another" {
  market = made_up.listings()
  across = each(Across.miles, Across.year)
  left_out = LeftOut { remarks: Set.of(ticked[each(0..ticked.size)]) }
  for appraisal in appraisals_of(market, left_out) {
    for (width, height) in [(160.0, 256.0), (420.0, 320.0), (960.0, 384.0)] {
      expect not is_any_covered(middles(appraisal, across, width, height))
    }
  }
}

test "every car's marks fall within its axes, and none is nudged far" {
  market = made_up.listings()
  (across, furthest) = each((Across.miles, 32), (Across.year, 0))
  left_out = LeftOut { remarks: Set.of(ticked[each(0..ticked.size)]) }
  for appraisal in appraisals_of(market, left_out) {
    layout = PlotLayout(appraisal, across)
    expect appraisal.prices().all(price => 0.0 < layout.prices.position(price) < 100.0)
    for plotted in appraisal.comparisons.map(other => other.car) + [appraisal.car] {
      expect 0.0 < layout.prices.position(plotted.price) < 100.0
      expect 0.0 < layout.left(plotted) < 100.0
      expect layout.nudge(plotted).abs() <= furthest
    }
  }
}

test "by year, every mark is under its own year's label" {
  market = made_up.listings()
  left_out = LeftOut { remarks: Set.of(ticked[each(0..ticked.size)]) }
  for appraisal in appraisals_of(market, left_out) {
    layout = PlotLayout(appraisal, :year)
    ticks = layout.ticks()
    for plotted in appraisal.comparisons.map(other => other.car) + [appraisal.car] {
      expect ticks.last_where(tick => tick.position < layout.left(plotted))?.label
        == "’{plotted.year - 2000}"
    }
  }
}

test "thirteen cars that are just alike are all parted, and a strike moves none of them" {
  market = finches(List.filled(13, 10_000))
  across = each(Across.miles, Across.year)
  points = middles(appraise_with(finch(1), market), across, 160.0, 256.0)
  expect points.size == 13 and not is_any_covered(points)
  expect middles(appraise_with(finch(1), market, [2, 7]), across, 160.0, 256.0) == points
}
