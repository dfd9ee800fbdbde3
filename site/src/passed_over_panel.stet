// The left-out listings that a car would otherwise be compared with.
import ./appraisals { Appraisal }
import ./left_out_list { LeftOutList }
import ./market

pub view PassedOverPanel(appraisal: Appraisal) {
  // Bringing one listing back can take others off the list too, and even the whole panel away.
  fn focus_near(place: Int) {
    now = market.appraisal_of(appraisal.car)
    if now.passed_over.is_empty() {
      Window.focus_match("tbody a", now.comparisons.size - 1)
    } else {
      rows = "#passed-over :is(button, li:not(:has(button)) a)"
      Window.focus_match(rows, min(place, now.passed_over.size - 1))
    }
  }

  if appraisal.passed_over.is_empty() { return }
  <section id="passed-over" class="panel">
    <h2>"Left out"</h2>
    <p>"Each of these would be among this car's comparisons if you brought it back."</p>
    <LeftOutList cars={appraisal.passed_over} on.brought_back={focus_near(value)}/>
  </section>
}
