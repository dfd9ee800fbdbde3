import ./samples { appraise_with }
import ./verdicts { Verdict }

test "there are two thousand listings, each with its own id, and the same ones each time" {
  market = listings()
  expect market.map(car => car.id) == List.filled_by(2000, i => i + 1)
  expect market == listings()
}

test "every model is on sale, and every age up to the oldest" {
  market = listings()
  expect Model.all.all(model => market.any(car => car.model == model))
  expect Set.of(market.map(car => car.age())) == Set.of(List.filled_by(oldest_age, i => i + 1))
}

test "damaged and undamaged cars each get every verdict, and sometimes none" {
  market = listings()
  outcomes = Set.of(
    market.map(car => (car.damage.is_serious, appraise_with(car, market).estimate?.verdict()))
  )
  expect outcomes.size == 2 * (Verdict.all.size + 1)
}
