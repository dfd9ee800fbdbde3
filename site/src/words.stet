// How figures and verdicts are put into words.
import ./appraisals { Appraisal }
import ./cars { Car }
import ./left_out { LeftOut }
import ./similarity { min_comparisons }
import ./verdicts { Estimate }

pub fn dollars(amount: Int) -> Text { "${amount.with_commas()}" }

pub fn signed_dollars(amount: Int) -> Text {
  sign = if amount > 0 { "+" } else if amount < 0 { "−" } else { "" }
  "{sign}{dollars(amount.abs())}"
}

pub fn miles(count: Int) -> Text { "{count.with_commas()} mi" }

// As in "45k", for an axis.
pub fn thousands(count: Int) -> Text {
  if count != 0 and count % 1000 == 0 { "{count / 1000}k" } else { count.with_commas() }
}

pub fn years(count: Int) -> Text { count.with_noun("year", "years") }

pub fn facts(car: Car) -> Text {
  "{miles(car.miles)} · {car.trim.label} · {car.model.body.label}"
}

pub fn year_and_miles(car: Car) -> Text { "{car.year} · {miles(car.miles)}" }

// As in "$1,200 (9%) below".
pub fn gap(estimate: Estimate) -> Text {
  spec below = estimate.usual - estimate.asking
  claim if below > 0 {
    result == "{dollars(below)} ({estimate.percent_below()}%) below"
  }

  claim if below < 0 {
    result == "{dollars(-below)} ({-estimate.percent_below()}%) above"
  }

  claim if below == 0 { result == "Exactly" }

  saving = estimate.saving()
  if saving == 0 { return "Exactly" }
  side = if saving > 0 { "below" } else { "above" }
  "{dollars(saving.abs())} ({estimate.percent_below().abs()}%) {side}"
}

// What goes under the usual price on a car's screen.
pub fn usual_price_note(appraisal: Appraisal) -> Text {
  spec strikes = appraisal.comparisons.count(other => other.is_struck)
  claim if appraisal.before_strikes() is some(first) and strikes > 0 {
    result == "{dollars(first.usual)} before you struck out {strikes}"
  }

  original = appraisal.before_strikes() else return "Too few cars to say"
  struck = appraisal.struck_count()
  if struck == 0 {
    return "Average of {appraisal.comparisons.size} adjusted prices"
  }

  "{dollars(original.usual)} before you struck out {struck}"
}

pub fn untouched(estimate: Estimate?) -> Text {
  "With nothing left out or struck out: {estimate.map(it => dollars(it.usual)) else "no verdict"}"
}

// What the search says beside a car whose comparisons the buyer has changed.
pub fn changes(appraisal: Appraisal) -> List<Text> {
  (struck, passed_over) = (appraisal.struck_count(), appraisal.passed_over.size)
  var notes = List<Text>()
  if struck > 0 { notes.push("you struck out {struck}") }
  if passed_over > 0 { notes.push("you left out {passed_over}") }
  if appraisal.has_further_rows() { notes.push("you looked further") }
  notes
}

// Why a listing is left out.
pub fn reasons(car: Car, left_out: LeftOut) -> List<Text> {
  claim result.is_empty() == not left_out.has(car)

  var found = List<Text>()
  if left_out.ticked_remark(car) is some(remark) {
    found.push("Left out by remark: {remark.label}")
  }

  if left_out.singles.has(car.id) { found.push("Left out singly") }
  found
}

// What a card says when most of the prices that count are against its verdict.
pub fn warning(appraisal: Appraisal) -> Text? {
  spec counted = appraisal.comparisons.filter(other => not other.is_struck)
  spec below = counted.count(other => other.adjusted < appraisal.car.price)
  spec above = counted.count(other => other.adjusted > appraisal.car.price)
  spec verdict = appraisal.estimate?.verdict()
  claim if verdict is some(:great | :good) and 2 * below > counted.size {
    result == "But {below} of these {counted.size} are cheaper"
  } else if verdict is some(:high | :steep) and 2 * above > counted.size {
    result == "But {above} of these {counted.size} cost more"
  } else {
    result is none
  }

  estimate = try appraisal.estimate
  prices = appraisal.prices()

  // The prices are those of the comparisons that count, so either way of counting agrees.
  prove prices.count(price => price < estimate.asking) == below
  prove prices.count(price => price > estimate.asking) == above
  (against, how) = match estimate.verdict() {
    :great | :good => (prices.count(price => price < estimate.asking), "are cheaper")
    :high | :steep => (prices.count(price => price > estimate.asking), "cost more")
    :fair => return none
  }

  if 2 * against <= prices.size { return none }
  "But {against} of these {prices.size} {how}"
}

// What a press on the comparison with this id would do.
pub fn foretell(appraisal: Appraisal, id: Int) -> Text {
  claim if appraisal.if_toggled(id) is some(next) {
    result == "makes the usual price {dollars(next.usual)}"
  } else {
    result == "leaves too few cars for a verdict"
  }

  match appraisal.if_toggled(id) {
    some(estimate) => "makes the usual price {dollars(estimate.usual)}"
    none => "leaves too few cars for a verdict"
  }
}

pub fn why_no_verdict(appraisal: Appraisal) -> Text {
  count = appraisal.prices().size
  cars = if count == 0 {
    "No similar cars"
  } else {
    "Only {count.with_noun("similar car", "similar cars")}"
  }

  is_thinned = appraisal.struck_count() > 0 or not appraisal.passed_over.is_empty()
  state = if is_thinned { "left" } else { "listed" }
  "{cars} {state}. A verdict needs {min_comparisons}."
}

expect gap(Estimate { asking: 8800, usual: 10_000 }) == "$1,200 (12%) below"
expect gap(Estimate { asking: 10_300, usual: 10_000 }) == "$300 (3%) above"
expect gap(Estimate { asking: 10_000, usual: 10_000 }) == "Exactly"
expect gap(Estimate { asking: 10_450, usual: 10_000 }) == "$450 (5%) above"
expect gap(Estimate { asking: 9999, usual: 10_000 }) == "$1 (0%) below"
