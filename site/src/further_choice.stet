// The button that looks further for a car with too few comparisons, or stops.
import icons { Icon }
import ./appraisals { Appraisal }
import ./double_clicks { TwoWayButton }
import ./market

pub view FurtherChoice(appraisal: Appraisal) {
  live is_chosen = market.looked_further.has(appraisal.car.id)

  if not appraisal.can_look_further() { return }
  <div class="further-choice">
    <TwoWayButton
      id="further-choice"
      class={if @is_chosen { "small" } else { "primary small" }}
      is_chosen={@is_chosen}
      on.change={market.set_looks_further(appraisal.car, value)}
    >
      if @is_chosen { "Stop looking further" } else { <Icon name={icons.search}/>"Look further" }
    </TwoWayButton>
    <p role="status">
      if @is_chosen and not appraisal.has_further_rows() { "Nothing further was found." }
    </p>
  </div>
}
