// The addresses that lead between the screens. Each carries the search's query along, so that the
// search is still there when the buyer comes back to it, however many cars they've been through.
import router
import ./cars { Car }

pub fn of_car(car: Car) -> Href { router.with_current_query("/cars/{car.id}") }

pub fn of_results() -> Href { router.with_current_query("/") }
