// Where the cars that were found go on the overview: by asking price across, and by gap upward.
import ./appraisals { Appraisal }
import ./cars { Car }
import ./scales { Scale }
import ./verdicts { Estimate, Verdict }
import ./words

const reach_pixels = 14.0

pub data Point { car: Car, estimate: Estimate, changes: List<Text>, left: F64, bottom: F64 }

pub data Cloud { prices: Scale, gaps: Scale, points: List<Point> }

// A car with no verdict has no gap, and so no point.
pub fn Cloud.new(found: [Appraisal]) -> Cloud {
  judged = found.filter_map(it => (it.car, try it.estimate, words.changes(it)))
  prices = Scale.covering(judged.map(((car, _, _)) => Int(car.price)))

  // The axis always reaches 10% each way, so that small gaps look small.
  gaps = Scale.covering(judged.map(((_, estimate, _)) => per_mille_below(estimate)) + [-100, 100])
  points = judged.map(((car, estimate, changes)) => Point {
    car,
    estimate,
    changes,
    left: prices.position(car.price),
    bottom: gaps.position(per_mille_below(estimate)),
  })

  Cloud { prices, gaps, points }
}

fn per_mille_below(estimate: Estimate) -> Int { estimate.saving() * 1000 / estimate.usual }

// An SVG path with a dot for each car that has this verdict, in a box of 100 by 100. That's far
// quicker to redraw than two thousand elements.
pub fn Cloud.path(self, verdict: Verdict) -> Text {
  @points
    .filter(point => point.estimate.verdict() == verdict)
    .map(point => "M{point.left.to_fixed(2)} {(100.0 - point.bottom).to_fixed(2)}h0")
    .join("")
}

// A place in a chart of this size, from its top left corner.
pub data Pixel { x: F64, y: F64, width: F64, height: F64 }

// Returns the closest point, if it's within reach.
pub fn Cloud.near(self, pixel: Pixel) -> Point? {
  closest = try @points.min_by(point => point.pixels_from(pixel))
  if closest.pixels_from(pixel) <= reach_pixels { closest } else { none }
}

fn Point.pixels_from(self, pixel: Pixel) -> F64 {
  (@left * pixel.width / 100.0 - pixel.x).hypot((100.0 - @bottom) * pixel.height / 100.0 - pixel.y)
}
