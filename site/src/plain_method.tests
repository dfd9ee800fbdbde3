// A slow, plain version of the method in README.md, and tests that the page's answers match it.
// It shares no code with the rules that it checks, so that one slip can't change both.
import ./cars { Car, Damage, Remark, Trim }
import ./left_out { LeftOut }
import ./made_up
import ./models
import ./samples { appraise_with }

table percent_over_base(trim: Trim) -> Int {
  :base    => 0
  :comfort => 5
  :premium => 10
}

// Returns the id and the adjusted price of each listing within these limits, closest first.
fn plain_within(car: Car, market: [Car], most_years: Int, most_miles: Int) -> List<(Int, Int)> {
  var candidates = List<(Int, Int, Int)>()
  for at, other in market {
    (years, miles) = (car.year - other.year, other.miles - car.miles)
    if other.id == car.id or other.model != car.model { continue }
    if years.abs() > most_years or miles.abs() > most_miles { continue }
    if (other.damage is :clean | :cosmetic) != (car.damage is :clean | :cosmetic) { continue }
    price = other.price + other.price * 7 * years / 100 + other.price * 3 * miles / 1_000_000
    for_trim = other.price * (percent_over_base(car.trim) - percent_over_base(other.trim)) / 100
    candidates.push((years.abs() * 12_000 + miles.abs(), at, price + for_trim))
  }

  candidates.sorted().map(((_, at, price)) => (market[at].id, price))
}

fn plain_comparisons(car: Car, market: [Car], looks_further: Bool) -> List<(Int, Int)> {
  var rows = plain_within(car, market, 3, 30_000)
  rows.truncate(12)
  if looks_further and rows.size < 5 {
    for row in plain_within(car, market, 4, 60_000) {
      if rows.size < 8 and not rows.has(row) { rows.push(row) }
    }
  }

  rows
}

fn plain_usual_price(car: Car, market: [Car], struck: [Int], looks_further: Bool = false) -> Int? {
  var total = 0.0, count = 0.0
  for (id, price) in plain_comparisons(car, market, looks_further) {
    if struck.has(id) { continue }
    total += F64(price)
    count += 1.0
  }

  if count < 5.0 { none } else { (total / count).round().to_int() }
}

test "all two thousand estimates match the plain method, with and without strikes" {
  market = made_up.listings()
  every_third = List.filled_by(each(0, 666), i => 3 * i)
  for car in market {
    expect appraise_with(car, market, every_third).estimate?.usual
      == plain_usual_price(car, market, every_third)
  }
}

// Years and miles are drawn from a few values, so that cars often tie or sit right on a limit.
test "any market's estimates match the plain method" (
  drawn: List<(u8, u8, cars.Price, Damage, Trim)>,
  struck: List<Int>,
) {
  var market = List<Car>()
  for (years, miles, price, damage, trim) in drawn + drawn + drawn {
    market.push(Car {
      id: market.size,
      model: :pip,
      year: 2020 + Int(years % 5),
      miles: Int(miles % 7) * 6000,
      price,
      damage,
      trim,
    })
  }

  for car in market {
    expect appraise_with(car, market, struck).estimate?.usual
      == plain_usual_price(car, market, struck)
  }
}

// Checks a car's appraisal by deleting the left-out listings, and then bringing back each alone.
fn expect_plain_answers(
  car: Car,
  market: [Car],
  struck: [Int],
  remarks: [Remark],
  singles: [Int],
  looks_further: Bool = false,
) {
  gone = market.filter(it => singles.has(it.id) or remarks.any(remark => it.remark == remark))
  rest = market.filter(it => not gone.has(it))
  var passed = List<(Int, Int)>()
  for other in gone {
    with_it = market.filter(it => it.id == other.id or not gone.has(it))
    if plain_comparisons(car, with_it, looks_further).any(((id, _)) => id == other.id) {
      passed.push(
        ((car.year - other.year).abs() * 12_000 + (car.miles - other.miles).abs(), other.id)
      )
    }
  }

  left_out = LeftOut { remarks: Set.of(remarks), singles: Set.of(singles) }
  found = appraise_with(car, market, struck, left_out, looks_further)
  expect found.comparisons.map(it => (it.car.id, Int(it.adjusted)))
    == plain_comparisons(car, rest, looks_further)
  expect found.estimate?.usual == plain_usual_price(car, rest, struck, looks_further)
  expect found.passed_over.map(it => it.id) == passed.sorted().map(((_, id)) => id)
  expect found.is_left_out == gone.has(car)
}

test "with listings left out, a model's cars have the plain method's answers" {
  model = each<models.Model>(:meridian, :tind, :lampo)
  market = made_up.listings().filter(car => car.model == model)
  (remarks, looks_further) = (Remark.all[..each(1, 6)], each(false, true))
  (every_third, every_seventh) = (List.filled_by(666, i => 3 * i), List.filled_by(286, i => 7 * i))
  for car in market {
    expect_plain_answers(car, market, every_third, remarks, every_seventh, looks_further)
  }
}

// There are 30 cars or more, and many of them tie, so that places are often fought over.
test "whatever is left out of any market, the answers are the plain method's" (
  drawn: List<(u8, cars.Price, Remark?)>,
  struck: List<u8>,
  remarks: List<Remark>,
  singles: List<u8>,
) {
  var market = List<Car>()
  while market.size < 30 {
    for (miles, price, remark) in drawn + [(0, 10_000, none)] {
      market.push(Car {
        id: market.size,
        model: :pip,
        year: 2020,
        miles: Int(miles % 7) * 6000,
        price,
        remark,
      })
    }
  }

  (struck_ids, single_ids) = (struck.map(id => Int(id % 30)), singles.map(id => Int(id % 30)))
  for car in market[..6] {
    expect_plain_answers(car, market, struck_ids, remarks, single_ids)
  }
}

test "looking further, all two thousand cars have the plain method's answers" {
  market = made_up.listings()
  for model in models.Model.all {
    alike = market.filter(car => car.model == model)
    for car in alike {
      expect_plain_answers(car, alike, [], [], [], looks_further: true)
    }
  }
}

// These cars are spread thinly, so that many have too few comparisons. They often tie, or sit right
// on a limit.
test "looking further in any market, whatever is left out, the answers are the plain method's" (
  drawn: List<(u8, u8, cars.Price, Trim, Remark?)>,
  struck: List<u8>,
  remarks: List<Remark>,
  singles: List<u8>,
) {
  var market = List<Car>()
  while market.size < 20 {
    for (years, miles, price, trim, remark) in drawn + [(0, 0, 10_000, :base, none)] {
      id = market.size
      market.push(Car {
        id,
        model: :pip,
        year: 2020 + (id + years) % 6,
        miles: (id + miles) % 11 * 12_000,
        price,
        trim,
        damage: if id % 7 == 0 { :flood } else { :clean },
        remark,
      })
    }
  }

  (struck_ids, single_ids) = (struck.map(id => Int(id % 20)), singles.map(id => Int(id % 20)))
  for car in market[..8] {
    expect_plain_answers(car, market, struck_ids, remarks, single_ids, looks_further: true)
  }
}
