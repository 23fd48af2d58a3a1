test "angles run clockwise from the top of the screen" {
  expect of(Vector { y: -5.0 }) == 0
  expect of(Vector { x: 5.0 }) == 90 * degree
  expect of(Vector { x: -5.0, y: 5.0 }) == 225 * degree
}

test "an angle comes back from its step" (direction: Angle) {
  expect of(step(direction)) == direction
}

test "a rebound keeps the speed along the rim, and reverses the speed into it" (
  arriving: Angle,
  rim: Angle,
) {
  (before, after) = (step(arriving), step(rebound(arriving, rim)))
  expect (after.dot(step(rim)) - before.dot(step(rim))).abs() < 1e-12
  expect (after.cross(step(rim)) + before.cross(step(rim))).abs() < 1e-12
}

test "a rim that's parallel to the salt, or just past it, is tilted to face it" {
  expect rim_as_met(90 * degree, 90 * degree + each(-1, 0, 1)) == 90 * degree + 100
  expect rim_as_met(90 * degree, 270 * degree + each(-1, 0, 1)) == 270 * degree - 100
  expect rim_as_met(0, full_turn - 1) == 100
}
