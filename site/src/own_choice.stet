// Whether the car on the screen counts for other cars, and a button to change that.
import icons { Icon }
import ./badges { LeftOutBadge }
import ./cars { Car }
import ./double_clicks { TwoWayButton }
import ./market
import ./words

pub view OwnChoice(car: Car) {
  live is_single = market.left_out.singles.has(car.id)

  <div class="own-choice">
    <TwoWayButton
      id="own-choice"
      class="small"
      is_chosen={@is_single}
      on.change={market.set_single(car, value)}
    >
      if @is_single { "Bring back" } else { <Icon name={icons.eye_off}/>"Leave out everywhere" }
    </TwoWayButton>
    <p role="status">
      if market.left_out.has(car) { <LeftOutBadge/> }
      for reason in words.reasons(car, market.left_out) { <small class="reason">{reason}</small> }
    </p>
  </div>
}
