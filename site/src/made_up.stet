// Makes up the listings. The estimates know nothing of this file, and see only the cars.
import random { Rng }
import ./cars { Car, Damage, Paint, Remark, Trim, listing_year }
import ./models { Model }

pub const listing_count = 2000
pub const oldest_age = 14

// The seed is fixed, so that a link or a saved strike means the same car on every visit.
const seed = 2027

// Each model has a price when new, and a weight that says how common it is.
table demand(model: Model) -> (Int, Int) {
  :pip      => (19_500, 9)
  :finch    => (24_000, 13)
  :gira     => (28_500, 3)
  :meridian => (27_000, 9)
  :heron    => (31_000, 10)
  :saga     => (46_000, 3)
  :fjord    => (43_000, 4)
  :harvest  => (29_500, 6)
  :osprey   => (33_500, 14)
  :ridge    => (41_000, 9)
  :tind     => (54_000, 3)
  :drover   => (38_000, 10)
  :anvil    => (52_000, 4)
  :merlin   => (35_000, 3)
  :lampo    => (61_000, 1)
}

// Returns the listings, with ids from 1.
pub fn listings() -> List<Car> {
  claim result.size == 2000
  claim every i, car in result { car.id == i + 1 }

  // The rules tell cars apart by their ids.
  claim result.all_distinct(car => car.id)

  var rng = random.new(seed)
  models = Model.all.flat_map(model => List.filled(demand(model).1, model))
  List.filled_by(listing_count, i => make_car(edit rng, i + 1, models))
}

fn make_car(edit rng: Rng, id: Int, models: [Model]) -> Car {
  model = models[rng.below(models.size)]
  age = 1 + rng.below(4) + rng.below(oldest_age - 3)
  miles = age * (11_000 + spread(edit rng, 6000)) + rng.below(4000)
  trim = trim_for(rng.below(100))
  damage = damage_for(rng.below(100))
  remark = remark_for(rng.below(100))
  paint = Paint.all[rng.below(Paint.all.size)]
  when_new = Car {
    id,
    model,
    year: listing_year - age,
    miles,
    price: demand(model).0,
    trim,
    damage,
    remark,
    paint,
  }

  Car { ..when_new, price: asking_price(when_new, whim: 100 + spread(edit rng, 15)) }
}

// A number from -reach to reach, which is likelier to be near 0.
fn spread(edit rng: Rng, reach: Int) -> Int { rng.below(reach + 1) - rng.below(reach + 1) }

// Wears down the price that the car had when it was new. `whim` is the seller's, in percent.
fn asking_price(car: Car, whim: Int) -> Int {
  var price = Int(car.price)
  for _ in 0..car.age() { price = price * 93 / 100 }
  for _ in 0..car.miles / 1000 { price = price * 997 / 1000 }
  for percent in [
    trim_percent(car.trim),
    damage_percent(car.damage),
    remark_percent(car.remark),
    whim,
  ] {
    price = price * percent / 100
  }

  price.round_up(50)
}

table trim_for(roll: Int) -> Trim {
  0..=24  => :base
  25..=44 => :premium
  else    => :comfort
}

table damage_for(roll: Int) -> Damage {
  0..=6   => :structural
  7..=9   => :flood
  10..=19 => :cosmetic
  else    => :clean
}

table remark_for(roll: Int) -> Remark? {
  0..=11  => :one_owner
  12..=23 => :serviced
  24..=28 => :must_sell
  29..=32 => :customized
  33..=37 => :ex_rental
  38..=39 => :needs_work
  else    => none
}

table trim_percent(trim: Trim) -> Int {
  :base    => 96
  :comfort => 100
  :premium => 106
}

table damage_percent(damage: Damage) -> Int {
  :clean      => 100
  :cosmetic   => 97
  :structural => 64
  :flood      => 59
}

table remark_percent(remark: Remark?) -> Int {
  some(:one_owner) or some(:serviced) => 102
  some(:must_sell)                    => 87
  some(:customized)                   => 122
  some(:ex_rental)                    => 94
  some(:needs_work)                   => 88
  none                                => 100
}
