// A car's asking price, usual price and verdict.
import ./appraisals { Appraisal }
import ./badges { VerdictBadge }
import ./market
import ./words

pub view VerdictPanel(appraisal: Appraisal) {
  <section class="panel" aria-label="Verdict" aria-live="polite" aria-atomic="true">
    <dl>
      <div><dt>"Asking price"</dt><dd id="asking">{words.dollars(appraisal.car.price)}</dd></div>
      <div>
        <dt>"Usual price"</dt>
        <dd id="usual">{appraisal.estimate.map(it => words.dollars(it.usual)) else "Unknown"}</dd>
        <dd id="basis">{words.usual_price_note(appraisal)}</dd>
      </div>
    </dl>
    <p class="outcome">
      <VerdictBadge estimate={appraisal.estimate}/>
      <b id="gap">
        if appraisal.estimate is some(estimate) {
          "{words.gap(estimate)} the usual price"
        } else {
          {words.why_no_verdict(appraisal)}
        }
      </b>
    </p>
    // This is there whenever a strike could bring the warning or take it away, to keep its room.
    if appraisal.has_further_rows() and appraisal.before_strikes() is not none {
      <p id="rough" class="warning">
        if appraisal.estimate is not none { "This is a rough estimate, since you looked further." }
      </p>
    }
    if not appraisal.passed_over.is_empty() {
      <p id="untouched">{words.untouched(market.untouched_estimate(appraisal.car))}</p>
    }
  </section>
}
