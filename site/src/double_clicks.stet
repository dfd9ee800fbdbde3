// When a double click's first half removes its row, the focus is given to a control nearby. The
// second half lands on whatever has moved under the pointer, and mustn't take the focus away again.

// A double click on words still selects them, since its first half leaves no control focused.
pub fn keep_focus(event: PointerEvent) {
  if event.click_count > 1 and not Window.find(":is(a, button):focus", "").is_empty() {
    event.prevent_default()
  }
}
