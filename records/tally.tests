// Returns the sum of `numbers` under those `above`, and whether `figure` agrees with it.
fn checked(above: [F64], numbers: [F64], figure: F64) -> (F64, Bool) {
  var start = Tally.new(1)
  for number in above { start.add([:number(number)]) }
  var end = copy start
  for number in numbers { end.add([:number(number)]) }
  run = Run { start, end }
  (run.sum(0), run.agrees_with(Figure.new(0, figure)))
}

test "a figure agrees if it's less than 0.005 away, as the numbers are written" {
  expect checked([], [0.1, 0.2], each(0.3, 0.3049, 0.2951)) == (0.3, true)
  expect checked([], [0.4, 0.6], each(1.005, 0.995)) == (1.0, false)
  expect checked([], [1.0, 5e-324], 1.005) == (1.0, true)
}

test "numbers above a run don't sway its sum" {
  above = each(1e18, F64.max_value(), F64.infinity(), F64.nan())
  expect checked([above, above], [0.25, 2.0], 2.25) == (2.25, true)
}

test "large numbers that cancel leave the small ones" {
  expect checked([], [1e300, 7.0, -1e300], 7.0) == (7.0, true)
}

test "nothing agrees with a number that isn't finite" {
  odd = each(F64.infinity(), F64.nan())
  expect checked([], [1.0], odd) == (1.0, false)
  (sum, agrees) = checked([], [1.0, odd], each(1.0, odd))
  expect sum.is_nan() and not agrees
  expect checked([], [F64.min_value(), F64.min_value()], odd) == (-F64.infinity(), false)
}

test "any finite number is its own sum" (bits: u64) {
  number = each(F64.from_bits(bits), F64.max_value(), F64.smallest_normal(), 5e-324)
  if number.is_finite() { expect checked([], [number], number) == (number, true) }
}
