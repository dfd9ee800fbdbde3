part of passing_over

// What a buyer can count on from a car's "Left out" list.

// A listing is passed over just when it's left out, and would be among the car's comparisons were
// it alone brought back.
pub proof fn passed_over_would_return(
  car: Car,
  back: Car,
  market: [Car],
  left_out: LeftOut,
  looks_further: Bool,
) {
  require market.all_distinct(other => other.id)

  spec with_it = market.filter(other => other == back or not left_out.has(other))
  claim passed_over(car, market, left_out, looks_further).has(back)
    == (left_out.has(back) and comparables(car, with_it, looks_further).has(back))

  places = further_places(car, left_out.remaining(market), looks_further)
  would_return_to_band(car, back, market, left_out, :near, max_comparables)
  would_return_to_band(car, back, market, left_out, :further, places)

  // Bringing back a listing that's further away leaves as many places for such listings.
  if is_in_band(car, back, :further) {
    filter_twice(
      market,
      other => other == back or not left_out.has(other),
      other => is_in_band(car, other, :near),
      other => not left_out.has(other) and is_in_band(car, other, :near),
    )
    filter_twice(
      market,
      other => not left_out.has(other),
      other => is_in_band(car, other, :near),
      other => not left_out.has(other) and is_in_band(car, other, :near),
    )
    prove with_it.filter(other => is_in_band(car, other, :near))
      == left_out.remaining(market).filter(other => is_in_band(car, other, :near))
    prove further_places(car, with_it, looks_further) == places
  }
}

// Leaving out never changes a car's comparisons without its screen listing something.
pub proof fn no_silent_change(car: Car, market: [Car], left_out: LeftOut, looks_further: Bool) {
  require market.all_distinct(other => other.id)
    and passed_over(car, market, left_out, looks_further).is_empty()
  claim comparables(car, left_out.remaining(market), looks_further)
    == comparables(car, market, looks_further)

  places = further_places(car, left_out.remaining(market), looks_further)
  prove every other in first_left_out(
    closest_first(car, market, :near),
    left_out,
    max_comparables,
  ) {
    passed_over(car, market, left_out, looks_further).has(other)
  }

  prove every other in first_left_out(closest_first(car, market, :further), left_out, places) {
    passed_over(car, market, left_out, looks_further).has(other)
  }

  no_change_to_band(car, market, left_out, :near, max_comparables)
  no_change_to_band(car, market, left_out, :further, places)
}

// Listings that can't be among a car's comparisons make no difference to the list.
pub proof fn ignores_other_listings(
  car: Car,
  market: [Car],
  left_out: LeftOut,
  looks_further: Bool,
  keep: fn(Car) -> Bool,
) {
  spec kept = market.filter(keep)

  require closest_first(car, kept, :near) == closest_first(car, market, :near)
  require not looks_further
    or closest_first(car, kept, :further) == closest_first(car, market, :further)
  require further_places(car, left_out.remaining(kept), looks_further)
    == further_places(car, left_out.remaining(market), looks_further)

  claim passed_over(car, kept, left_out, looks_further)
    == passed_over(car, market, left_out, looks_further)

  if looks_further {
    places = further_places(car, left_out.remaining(market), looks_further)
    near = first_left_out(closest_first(car, market, :near), left_out, max_comparables)
    further = first_left_out(closest_first(car, market, :further), left_out, places)
    merges_alike(car, market, keep, near, further)
  }
}

proof fn would_return_to_band(
  car: Car,
  back: Car,
  market: [Car],
  left_out: LeftOut,
  band: Band,
  places: Size,
) {
  require market.all_distinct(other => other.id)

  spec with_it = market.filter(other => other == back or not left_out.has(other))
  claim first_left_out(closest_first(car, market, band), left_out, places).has(back)
    == (left_out.has(back) and closest(car, with_it, band, places).has(back))

  ranked = closest_first(car, market, band)
  similarity.filtering_keeps_the_ranking(
    car,
    market,
    band,
    other => other == back or not left_out.has(other),
  )
  if ranked.find(back) is some(at) { place_after_filter(ranked, at, left_out, places) }
}

proof fn no_change_to_band(car: Car, market: [Car], left_out: LeftOut, band: Band, places: Size) {
  require market.all_distinct(other => other.id)
  require first_left_out(closest_first(car, market, band), left_out, places).is_empty()
  claim closest(car, left_out.remaining(market), band, places) == closest(car, market, band, places)

  ranked = closest_first(car, market, band)
  taken = min(places, ranked.size)
  similarity.filtering_keeps_the_ranking(car, market, band, other => not left_out.has(other))
  prove every i in 0..taken { not left_out.has(ranked[i]) }
  prove ranked == ranked[..taken] + ranked[taken..]
  prove left_out.remaining(ranked[..taken]) == ranked[..taken]
  prove left_out.remaining(ranked) == ranked[..taken] + left_out.remaining(ranked[taken..])
}

proof fn merges_alike(car: Car, market: [Car], keep: fn(Car) -> Bool, near: [Car], further: [Car]) {
  require near.all(keep) and further.all(keep)
  claim merged(car, market.filter(keep), near, further) == merged(car, market, near, further)

  filter_twice(
    market,
    keep,
    other => near.has(other) or further.has(other),
    other => near.has(other) or further.has(other),
  )
}

proof fn place_after_filter(ranked: [Car], at: Int, left_out: LeftOut, places: Size) {
  require ranked.all_distinct(other => other.id) and 0 <= at < ranked.size

  spec with_it = ranked.filter(other => other == ranked[at] or not left_out.has(other))
  claim with_it[..min(places, with_it.size)].has(ranked[at])
    == (ranked[..at].count(it => not left_out.has(it)) < places)

  ahead = ranked[..at].filter(it => not left_out.has(it))
  prove not ranked[..at].has(ranked[at])
  prove ranked[..at].filter(other => other == ranked[at] or not left_out.has(other)) == ahead
}
