import ./cars { Damage, Trim }
import ./made_up

table percent_over_base(trim: Trim) -> Int {
  :base    => 0
  :comfort => 5
  :premium => 10
}

// The method as README.md gives it, written apart from the code that it checks.
fn plain_usual_price(car: Car, market: [Car], struck: [Int]) -> Int? {
  var candidates = List<(Int, Int, Int)>()
  for at, other in market {
    (years, miles) = (car.year - other.year, other.miles - car.miles)
    if other.id == car.id or other.model != car.model { continue }
    if years.abs() > 3 or miles.abs() > 30_000 { continue }
    if (other.damage is :clean | :cosmetic) != (car.damage is :clean | :cosmetic) { continue }
    price = other.price + other.price * 7 * years / 100 + other.price * 3 * miles / 1_000_000
    for_trim = other.price * (percent_over_base(car.trim) - percent_over_base(other.trim)) / 100
    candidates.push((years.abs() * 12_000 + miles.abs(), at, price + for_trim))
  }

  var total = 0.0, count = 0.0
  for place, (_, at, price) in candidates.sorted() {
    if place >= 12 or struck.has(market[at].id) { continue }
    total += F64(price)
    count += 1.0
  }

  if count < 5.0 { none } else { (total / count).round().to_int() }
}

test "all two thousand estimates match the plain method, with and without strikes" {
  set_time_limit(120s)
  market = made_up.listings()
  every_third = List.filled_by(each(0, 666), i => 3 * i)
  for car in market {
    expect appraise(car, market, every_third).estimate?.usual
      == plain_usual_price(car, market, every_third)
  }
}

// Years and miles are drawn from a few values, so that cars often tie or sit right on a limit.
test "any market's estimates match the plain method" (
  drawn: List<(u8, u8, cars.Price, Damage, Trim)>,
  struck: List<Int>,
) {
  var market = List<Car>()
  for (years, miles, price, damage, trim) in drawn + drawn + drawn {
    market.push(Car {
      id: market.size,
      model: :pip,
      year: 2020 + Int(years % 5),
      miles: Int(miles % 7) * 6000,
      price,
      damage,
      trim,
    })
  }

  for car in market {
    expect appraise(car, market, struck).estimate?.usual == plain_usual_price(car, market, struck)
  }
}
