// Filters and ranks cars. They're appraised first, against the whole market, so that a filter can
// only choose among finished appraisals.
import ./appraisals { Appraisal, appraise }
import ./cars { Car }
import ./choices { Choices }
import ./models { Body, Model }

pub table DamageChoice | label: Str {
  include              | "Include"
  hide                 | "Hide"
  only                 | "Only"
}

// The most that a buyer will take, in dollars, years or miles.
pub type Limit = Int where it >= 0

// Each limit is inclusive. With no `bodies`, any body will do.
pub data Filters {
  bodies: List<Body> = [],
  model: Model? = none,
  max_age: Limit? = none,
  max_miles: Limit? = none,
  budget: Limit? = none,
  damage: DamageChoice = :include,
}

pub table Order | label: Str {
  percent       | "Furthest below usual (%)"
  dollars       | "Furthest below usual ($)"
  price         | "Lowest price"
  age           | "Newest"
  miles         | "Fewest miles"
}

pub fn Filters.allows(self, car: Car) -> Bool {
  // A car is hidden just when it breaks one of the filters.
  spec is_wreck = car.damage is :structural | :flood
  spec is_ruled_out = (@bodies.size > 0 and every body in @bodies { body != car.model.body })
    or (@model is some(model) and model != car.model)
    or (@max_age is some(age) and car.year < 2027 - age)
    or (@max_miles is some(miles) and car.miles > miles)
    or (@budget is some(budget) and car.price > budget)
    or (@damage is :hide and is_wreck)
    or (@damage is :only and not is_wreck)
  claim result == not is_ruled_out

  @allows_body(car.model.body)
    and (@model is none or @model == car.model)
    and is_within(car.age(), @max_age)
    and is_within(car.miles, @max_miles)
    and is_within(car.price, @budget)
    and (@damage is :include or car.damage.is_serious == (@damage is :only))
}

pub fn Filters.select(self, cars: [Car]) -> List<Car> { cars.filter(car => @allows(car)) }

// A chosen model stays on offer when the bodies rule it out, to show why nothing is found.
pub fn Filters.offered_models(self) -> List<Model> {
  claim every model: Model {
    result.has(model) == (@bodies.size == 0 or @bodies.has(model.body) or @model == model)
  }

  Model.all.filter(model => @allows_body(model.body) or @model == model)
}

fn Filters.allows_body(self, body: Body) -> Bool { @bodies.is_empty() or @bodies.has(body) }

fn is_within(amount: Int, limit: Limit?) -> Bool {
  most = limit else return true
  amount <= most
}

pub fn appraise_all(market: [Car], choices: Choices) -> List<Appraisal> {
  // Every listing is kept, and in its place.
  claim result.map(found => found.car) == market

  market.map(car => appraise(car, market, choices))
}

pub fn find(appraised: [Appraisal], filters: Filters, order: Order) -> List<Appraisal> {
  claim is_permutation(result, appraised.filter(found => filters.allows(found.car)))
  claim every i in 1..result.size { may_precede(result[i - 1], result[i], order) }

  // Cars that tie keep their order.
  claim keeps_ties(
    result,
    appraised.filter(found => filters.allows(found.car)),
    (first, second) => not may_precede(second, first, order),
  )

  var matches = appraised.filter(found => filters.allows(found.car))
  matches.sort_by(found => rank(found, order))
  matches
}

// Lower ranks come first, and ties keep the market's order.
fn rank(found: Appraisal, order: Order) -> Int {
  last = Int.max_value()
  match order {
    :percent => found.estimate.map(it => -(it.saving() * 1_000_000 / it.usual)) else last
    :dollars => found.estimate.map(it => -it.saving()) else last
    :price => found.car.price
    :age => found.car.age()
    :miles => found.car.miles
  }
}

// What each order promises. By gap, cars with no verdict come after even the dearest that has one.
spec fn may_precede(first: Appraisal, second: Appraisal, order: Order) -> Bool {
  if order is :price { return first.car.price <= second.car.price }
  if order is :age { return first.car.year >= second.car.year }
  if order is :miles { return first.car.miles <= second.car.miles }
  b = second.estimate else return true
  a = first.estimate else return false
  if order is :dollars { return a.usual - a.asking >= b.usual - b.asking }
  (a.usual - a.asking) * 1_000_000 / a.usual >= (b.usual - b.asking) * 1_000_000 / b.usual
}

// Whatever the filters and the order, a car that's found has the appraisal that the whole market
// gives it.
pub proof fn filters_never_alter_an_estimate(
  market: [Car],
  choices: Choices,
  filters: Filters,
  order: Order,
) {
  claim every found in find(appraise_all(market, choices), filters, order) {
    found == appraise(found.car, market, choices)
  }
}

// The results have each listing that the filters allow, once, and no other.
pub proof fn every_allowed_listing_is_found_once(
  market: [Car],
  choices: Choices,
  filters: Filters,
  order: Order,
) {
  claim is_permutation(
    find(appraise_all(market, choices), filters, order).map(found => found.car),
    market.filter(car => filters.allows(car)),
  )

  appraised = appraise_all(market, choices)
  allowed = appraised.filter(found => filters.allows(found.car))
  prove allowed.map(found => found.car)
    == appraised.map(found => found.car).filter(car => filters.allows(car))
}
