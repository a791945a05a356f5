fn pin(top: Int, left: Int, bottom: Int, right: Int) -> Pin {
  Pin { bounds: Bounds { top, left, bottom, right } }
}

test "pins may touch" {
  check_pins([pin(0, 0, 2, 2), pin(0, 2, 2, 4), pin(2, 0, 3, 4)])
}

test "pins that overlap are refused" {
  expect check_pins([pin(0, 0, 2, 2), pin(5, 5, 6, 6), pin(1, 1, 3, 3)]) fails :overlapping(0, 2)
  expect "{PinError.overlapping(0, 2)}" == "pins 0 and 2 overlap"
}

test "a pin that's empty, inside out or negative is refused" {
  bad = each(pin(1, 1, 1, 3), pin(0, 3, 2, 1), pin(-1, 0, 2, 2), pin(0, -1, 2, 2))
  expect check_pins([pin(8, 8, 9, 9), bad]) fails :invalid_bounds(1)
}
