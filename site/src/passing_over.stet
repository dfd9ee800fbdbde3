// The left-out listings that a car would otherwise be compared with.
import ./cars { Car }
import ./left_out { LeftOut }
import ./similarity { closest_first, comparables, max_comparables }

// Returns the listings that are passed over for this car, closest first.
pub fn passed_over(car: Car, market: [Car], left_out: LeftOut) -> List<Car> {
  var passed = List<Car>(), places_taken = 0
  for other in closest_first(car, market) {
    if places_taken == max_comparables { break }
    if left_out.has(other) { passed.push(other) } else { places_taken += 1 }
  }

  passed
}
