// Cars for the tests of the rules.
import ./cars { Car, Miles, Price, Year }

pub fn finch(id: Int, year: Year = 2020, miles: Miles = 60_000, price: Price = 10_000) -> Car {
  Car { id, model: :finch, year, miles, price }
}

// Cars that differ only in price, with ids from 1.
pub fn finches(prices: [Price]) -> List<Car> {
  List.filled_by(prices.size, i => finch(i + 1, price: prices[i]))
}
