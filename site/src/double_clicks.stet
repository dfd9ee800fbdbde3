// The second half of a double click lands on whatever the first half has put under the pointer.
// There's a remedy for each thing that a first half can do.
//
// - It leads to another screen. `drop_after_leaving` then drops the second half altogether.
// - It puts another control in its own place. Stet ignores a second half on that control, but only
//   if it's a new element. So a list keys its rows by their cars, and a button that turns into its
//   own undoing is a `TwoWayButton`.
// - It hands the focus to another control. `keep_focus` stops the second half from taking it away.
//
// `DoubleClickGuard` applies the first and the last, so no other view has to.
import browser
import router

// Not every browser counts taps, so two that are this close are taken for a pair too.
const pair_ms = 500.0
const pair_pixels = 30.0

data Tap { x: F64, y: F64, ms: F64 }
data Press { tap: Tap?, screen: List<Text>, is_on_link: Bool }

// These two are about the present press. `tap` is none unless it's a finger's.
var tap: Tap? = none
var is_stray = false

var first_half: Press? = none

// The page has one of these, round its screens and its dialogs.
pub view DoubleClickGuard(children: view()) {
  <div on.mount={drop_after_leaving()} on.mousedown={keep_focus(event)}>children()</div>
}

// A button that makes a choice, and then undoes it. Each change replaces its element, so it has to
// take the focus back.
pub view TwoWayButton(id: HtmlName, is_chosen: Bool, children: view(), on.change: Bool, ...button) {
  fn press() {
    on.change(not is_chosen)
    Window.focus(id)
  }

  <button key={is_chosen} id={id} on.click={press()} ...>children()</button>
}

// After a press that leads to another screen, the rest of a double click or tap does nothing: it
// presses nothing, selects nothing and leaves the focus alone.
fn drop_after_leaving() {
  // A handler in markup would only hear a press after the control under it had acted.
  window.on_pointerdown(event => @tap = tap_of(event), capture: true)
  window.on_mousedown(event => note_press(event), capture: true)

  // A click that's made by a key has a count of 0.
  window.on_click(event => if @is_stray and event.detail > 0 { drop(event) }, capture: true)
}

fn tap_of(event: browser.PointerEvent) -> Tap? {
  if event.pointer_type != "touch" { return none }
  Tap { x: event.client_x, y: event.client_y, ms: event.time_stamp }
}

fn note_press(event: MouseEvent) {
  if @first_half is some(first) and (event.detail > 1 or are_a_pair(first.tap, @tap)) {
    // A link counts even if the screen stays, as one in "Your comparisons" may lead to this car.
    @is_stray = first.is_on_link or first.screen != router.segments()
    if @is_stray { drop(event) }
  } else {
    is_on_link = event.target_element?.closest("a") is not none
    @first_half = Press { tap: @tap, screen: router.segments(), is_on_link }
    @is_stray = false
  }
}

fn are_a_pair(first: Tap?, second: Tap?) -> Bool {
  (some(a), some(b)) = (first, second) else return false
  b.ms - a.ms < pair_ms and (b.x - a.x).hypot(b.y - a.y) < pair_pixels
}

fn drop(event: MouseEvent) {
  event.prevent_default()
  event.stop_immediate_propagation()
}

// A double click on words still selects them, since its first half leaves no control focused.
fn keep_focus(event: PointerEvent) {
  if event.click_count > 1 and not Window.find(":is(a, button):focus", "").is_empty() {
    event.prevent_default()
  }
}
