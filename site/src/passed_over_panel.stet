// The left-out listings that a car would otherwise be compared with.
import ./appraisals { Appraisal }
import ./left_out_list { LeftOutList }
import ./market

const panel_id = "passed-over"

pub view PassedOverPanel(appraisal: Appraisal, on.emptied) {
  // Bringing one listing back can take others off the list too, and even the whole panel away.
  fn refocus(place: Int) {
    rows_left = market.appraisal_of(appraisal.car).passed_over.size
    if not left_out_list.focus_near(panel_id, place, rows_left) { on.emptied() }
  }

  if appraisal.passed_over.is_empty() { return }
  <section id={panel_id} class="panel">
    <h2>"Left out"</h2>
    <p>"Each of these would be among this car's comparisons if you brought it back."</p>
    <LeftOutList cars={appraisal.passed_over} on.brought_back={refocus(value)}/>
  </section>
}

pub fn take_focus() { left_out_list.focus_first_link(panel_id) }
