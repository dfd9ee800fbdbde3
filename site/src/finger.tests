// limit_slider.tests tries these gestures in Chromium.
fn landed_on(stop: Int) -> Finger {
  var finger = Finger.free
  finger.land(100.0, 100.0, false)
  finger.begin_touch()
  expect finger.slide(stop) is none
  finger
}

test "a tap's stop is held until the finger is lifted" {
  var finger = landed_on(5)
  expect finger.lift() == 5
  expect finger.lift() is none
}

test "a slider follows a finger that goes more across than down, even if it then turns" {
  var finger = landed_on(5)
  finger.move_to(110.0, 110.0)
  expect finger.slide(6) is none
  finger.move_to(111.0, 110.0)
  expect finger.slide(7) == 7
  finger.move_to(111.0, 200.0)
  expect finger.slide(8) == 8
  expect finger.lift() is none
}

test "a scroll drops the held stop, and every other until the touch ends" {
  var finger = landed_on(5)
  finger.cancel()
  expect finger.slide(6) is none
  finger.end_touch()
  expect finger.lift() is none
  expect finger.slide(7) == 7
}
