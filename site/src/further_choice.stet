// The button that looks further for a car with too few comparisons, or stops.
import icons { Icon }
import ./appraisals { Appraisal }
import ./market

pub view FurtherChoice(appraisal: Appraisal) {
  live is_chosen = market.looked_further.has(appraisal.car.id)

  fn set(looks_further: Bool) {
    market.set_looks_further(appraisal.car, looks_further)
    Window.focus("further-choice")
  }

  if not appraisal.can_look_further() { return }
  <div class="further-choice">
    // These are two buttons, so that the second half of a double click doesn't undo the first.
    if @is_chosen {
      <button id="further-choice" class="small" on.click={set(false)}>
        "Stop looking further"
      </button>
    } else {
      <button id="further-choice" class="primary small" on.click={set(true)}>
        <Icon name={icons.search}/>"Look further"
      </button>
    }
    <p role="status">
      if @is_chosen and not appraisal.has_further_rows() { "Nothing further was found." }
    </p>
  </div>
}
