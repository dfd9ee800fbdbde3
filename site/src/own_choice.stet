// Whether the car on the screen counts for other cars, and a button to change that.
import icons { Icon }
import ./badges { LeftOutBadge }
import ./cars { Car }
import ./market
import ./words

pub view OwnChoice(car: Car) {
  fn set(is_left_out: Bool) {
    market.set_single(car, is_left_out)
    Window.focus("own-choice")
  }

  <div class="own-choice">
    // These are two buttons, so that the second half of a double click doesn't undo the first.
    if market.left_out.singles.has(car.id) {
      <button id="own-choice" class="small" on.click={set(false)}>"Bring back"</button>
    } else {
      <button id="own-choice" class="small" on.click={set(true)}>
        <Icon name={icons.eye_off}/>"Leave out everywhere"
      </button>
    }
    <p role="status">
      if market.left_out.has(car) { <LeftOutBadge/> }
      for reason in words.reasons(car, market.left_out) { <small class="reason">{reason}</small> }
    </p>
  </div>
}
