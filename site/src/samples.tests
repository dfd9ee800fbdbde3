// Cars and choices for the tests of the rules.
import ./appraisals { Appraisal, appraise }
import ./cars { Car, Miles, Price, Year }
import ./choices { Choices }
import ./left_out { LeftOut }
import ./strikes { Strike }

pub fn finch(id: Int, year: Year = 2020, miles: Miles = 60_000, price: Price = 10_000) -> Car {
  Car { id, model: :finch, year, miles, price }
}

// Cars that differ only in price, with ids from 1.
pub fn finches(prices: [Price]) -> List<Car> {
  List.filled_by(prices.size, i => finch(i + 1, price: prices[i]))
}

// Appraises a car for a buyer who has made just these choices. `struck` has ids.
pub fn appraise_with(
  car: Car,
  market: [Car],
  struck: [Int] = [],
  left_out: LeftOut = LeftOut {},
  looks_further: Bool = false,
) -> Appraisal {
  var choices = Choices { left_out }
  choices.strikes.pairs = struck.map(other_id => Strike { car_id: car.id, other_id })
  choices.looked_further.set(car.id, looks_further)
  appraise(car, market, choices)
}
