// Where the focus goes when a press removes its own row.

// Focuses the row that's now at `place`, or else the last one. `controls` is a selector for one
// control in each row, which comes from the view that draws them. Returns false if no row is left.
pub fn move_near(place: Int, controls: Str, rows_left: Int) -> Bool {
  if rows_left == 0 { return false }
  Window.focus_match(controls, min(place, rows_left - 1))
  true
}
