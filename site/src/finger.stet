// The browser moves a slider as soon as a finger lands on it, though the finger may be about to
// scroll. So the stop that it asks for is held until the finger goes sideways, or is lifted.

pub data Landing { x: F64, y: F64, is_sideways: Bool = false, held: Int? = none }

// A slider that's `free` follows at once, as it always does for a mouse or the keys. One that's
// `scrolling` ignores the browser until the touch ends.
pub type Finger = free | landed(Landing) | scrolling

pub fn Finger.land(edit self, x: F64, y: F64, is_mouse: Bool) {
  self = if is_mouse { :free } else { :landed(Landing { x, y }) }
}

pub fn Finger.move_to(edit self, x: F64, y: F64) {
  if edit self is :landed(landing) {
    landing.is_sideways = (x - landing.x).abs() > (y - landing.y).abs()
  }
}

// The browser asks for this stop. Returns it if the slider should go there now.
pub fn Finger.slide(edit self, stop: Int) -> Int? {
  if self is :scrolling { return none }
  if edit self is :landed(landing) and not landing.is_sideways {
    landing.held = stop
    return none
  }

  self = :free
  stop
}

// Returns the stop that was held, since the touch has turned out to be a tap.
pub fn Finger.lift(edit self) -> Int? {
  held = if self is :landed(landing) { landing.held } else { none }
  self = :free
  held
}

// The browser cancels a pointer when it begins to scroll.
pub fn Finger.cancel(edit self) {
  if self is :landed(_) { self = :scrolling }
}

// A scroll stops the pointer's events, even those of another finger that lands meanwhile. So a
// touch that begins with no landing is part of a scroll.
pub fn Finger.begin_touch(edit self) {
  if self is :free { self = :scrolling }
}

pub fn Finger.end_touch(edit self) { self = :free }
