// Picks each car's comparisons from the market, and finds the listings that are passed over.
import ./cars { Car }
import ./left_out { LeftOut }
import ./list_lemmas { filter_twice }
import ./passing_over { passed_over }
import ./similarity { Band, closest_first, comparables, further_places, is_in_band }

// Returns the cars to compare with, and those that are passed over.
pub fn select(
  car: Car,
  market: [Car],
  left_out: LeftOut,
  looks_further: Bool,
) -> (List<Car>, List<Car>) {
  claim result.0 == comparables(car, left_out.remaining(market), looks_further)
  claim result.1 == passed_over(car, market, left_out, looks_further)

  // The market is read only once, since this runs for every car in it.
  candidates = market.filter(other => is_candidate(car, other, looks_further))
  proof candidates_suffice(car, market, left_out, looks_further)
  (
    comparables(car, left_out.remaining(candidates), looks_further),
    passed_over(car, candidates, left_out, looks_further),
  )
}

fn is_candidate(car: Car, other: Car, looks_further: Bool) -> Bool {
  // Most listings are of another model, and ruling those out first keeps the search quick.
  other.model == car.model
    and (is_in_band(car, other, :near) or (looks_further and is_in_band(car, other, :further)))
}

proof fn candidates_suffice(car: Car, market: [Car], left_out: LeftOut, looks_further: Bool) {
  spec candidates = market.filter(other => is_candidate(car, other, looks_further))
  claim comparables(car, left_out.remaining(candidates), looks_further)
    == comparables(car, left_out.remaining(market), looks_further)
  claim passed_over(car, candidates, left_out, looks_further)
    == passed_over(car, market, left_out, looks_further)

  // The candidates can be picked before or after the left-out listings go.
  rest = left_out.remaining(market)
  filter_twice(
    market,
    other => is_candidate(car, other, looks_further),
    other => not left_out.has(other),
    other => is_candidate(car, other, looks_further) and not left_out.has(other),
  )
  filter_twice(
    market,
    other => not left_out.has(other),
    other => is_candidate(car, other, looks_further),
    other => is_candidate(car, other, looks_further) and not left_out.has(other),
  )
  prove left_out.remaining(candidates)
    == rest.filter(other => is_candidate(car, other, looks_further))

  band_is_among_candidates(car, market, looks_further, :near)
  band_is_among_candidates(car, rest, looks_further, :near)
  if looks_further {
    band_is_among_candidates(car, market, looks_further, :further)
    band_is_among_candidates(car, rest, looks_further, :further)
  }

  passing_over.ignores_other_listings(
    car,
    market,
    left_out,
    looks_further,
    other => is_candidate(car, other, looks_further),
  )
}

proof fn band_is_among_candidates(car: Car, market: [Car], looks_further: Bool, band: Band) {
  require band is :near or looks_further

  spec candidates = market.filter(other => is_candidate(car, other, looks_further))
  claim candidates.filter(other => is_in_band(car, other, band))
    == market.filter(other => is_in_band(car, other, band))
  claim closest_first(car, candidates, band) == closest_first(car, market, band)
}
