// Moves a plot's marks sideways, so that none covers the middle of another.

// In pixels. A dot's radius is a little over 11.
const clearance = 16

pub data Spot { x: Int, y: Int }

// Takes spots from left to right, and returns how many pixels to move each one to the right.
pub fn nudges(spots: [Spot]) -> List<Int> {
  claim result.size == spots.size

  // Two at much the same height end up 16 pixels apart or more. They keep their order, so a wider
  // plot only parts them further.
  claim every j in 0..spots.size {
    every i in 0..j {
      (spots[i].y - spots[j].y).abs() >= 16 or spots[i].x + result[i] + 16 <= spots[j].x + result[j]
    }
  }

  // Pushing either way would part them. Halfway between, a crowd stays centered on its true place.
  rightward = pushes(spots)
  last = spots.size - 1
  leftward =
    pushes(List.filled_by(spots.size, i => Spot { x: -spots[last - i].x, y: spots[last - i].y }))
  List.filled_by(spots.size, i => (rightward[i] - leftward[last - i]).floor_div(2))
}

// How far each spot has to go to the right, to clear those before it.
fn pushes(spots: [Spot]) -> List<Int> {
  claim result.size == spots.size and are_parted(spots, result)

  var found = List<Int>()
  for j, spot in spots {
    invariant found.size == j and are_parted(spots, found)

    var push = 0
    for i in 0..j {
      invariant every k in 0..i {
        if are_level(spots[k], spot) { spots[k].x + found[k] + clearance <= spot.x + push }
      }

      if are_level(spots[i], spot) { push = max(push, spots[i].x + found[i] + clearance - spot.x) }
    }

    found.push(push)
  }

  found
}

fn are_level(a: Spot, b: Spot) -> Bool { (a.y - b.y).abs() < clearance }

spec fn are_parted(spots: [Spot], moves: [Int]) -> Bool {
  moves.size <= spots.size and every j in 0..moves.size {
    every i in 0..j {
      if are_level(spots[i], spots[j]) {
        spots[i].x + moves[i] + clearance <= spots[j].x + moves[j]
      }
    }
  }
}
