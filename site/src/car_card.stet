// One car in the results.
import ./addresses
import ./appraisals { Appraisal }
import ./badges { LeftOutBadge, Notes, VerdictBadge }
import ./car_picture { CarPicture }
import ./verdicts { Estimate }
import ./words

pub view CarCard(appraisal: Appraisal) {
  live car = appraisal.car

  <li class="car panel" data-verdict={badges.tone(appraisal.estimate)}>
    <div class="details">
      <h3><a href={addresses.of_car(@car)}>{@car.title()}</a></h3>
      <p class="facts">{words.facts(@car)}</p>
      <p class="pricing">
        <strong class="asking">{words.dollars(@car.price)}</strong>
        <VerdictBadge estimate={appraisal.estimate}/>
      </p>
      if appraisal.estimate is some(estimate) {
        <p class="gap"><b>{words.gap(estimate)}</b>" the usual {words.dollars(estimate.usual)}"</p>
        <PriceStrip estimate={estimate} prices={appraisal.prices()}/>
        <p class="basis">{compared_against(appraisal)}</p>
        if words.warning(appraisal) is some(warning) { <p class="dissent warning">{warning}</p> }
      } else {
        <p class="gap muted">{words.why_no_verdict(appraisal)}</p>
      }
      if appraisal.is_left_out { <LeftOutBadge/> }
    </div>
    <div class="picture">
      <div class="notes"><Notes car={@car}/></div>
      <CarPicture body={@car.model.body} paint={@car.paint.color}/>
    </div>
  </li>
}

// As in "Against 11 similar cars · you struck out 1".
fn compared_against(appraisal: Appraisal) -> Text {
  kind = if appraisal.car.damage.is_serious { "similar damaged" } else { "similar" }
  changes = words.changes(appraisal)
  edits = changes.map(note => " · {note}").join("")
  "Against {appraisal.prices().size} {kind} cars{edits}"
}

// The asking price among the comparisons' adjusted prices, with the usual price in the middle.
view PriceStrip(estimate: Estimate, prices: [Int]) {
  <svg class="strip" viewBox="-130 -10 260 20" aria-hidden="true">
    <path class="track" d="M-128 0H128"/>
    <path class="span" d="M0 0H{strip_x(estimate.asking, estimate)}"/>
    for i, price in prices key i {
      <circle class="other" cx={strip_x(price, estimate)} r="3.5"/>
    }
    <path class="usual" d="M0 -9V9"/>
    <path class="this" d="M{strip_x(estimate.asking, estimate)} -8l8 8-8 8-8-8z"/>
  </svg>
}

// Every strip runs 40% to each side, so that cards can be compared at a glance.
fn strip_x(price: Int, estimate: Estimate) -> Int {
  ((price - estimate.usual) * 300 / estimate.usual).clamp(-120, 120)
}
