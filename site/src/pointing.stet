// The plot and the table both mark the comparison that the pointer or the focus came to last.

// Leaving one comparison doesn't unmark another, which may have been reached since.
pub fn leave(edit pointed: Int?, id: Int) {
  if pointed == id { pointed = none }
}
