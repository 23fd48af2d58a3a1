// This runs to the right, and crosses the x axis at its start, its middle and its end.
const wave = Curve {
  start: Vector {},
  start_control: Vector { x: 10.0, y: 20.0 },
  end_control: Vector { x: 20.0, y: -20.0 },
  end: Vector { x: 30.0 },
}

test "a curve has the points and the tangents of its formula" {
  expect wave.point(0.0) == wave.start and wave.point(1.0) == wave.end
  expect wave.point(0.25) == Vector { x: 7.5, y: 5.625 }
  expect wave.tangent(0.0) == Vector { x: 30.0, y: 60.0 }
  expect wave.tangent(0.5) == Vector { x: 30.0, y: -30.0 }
}

test "a weighted curve's tangent is how fast its point moves" {
  (heavy, t) = (Curve { ..wave, weight: 0.8 }, each(0.1, 0.5, 0.7))
  expect heavy.tangent(t).distance_to((heavy.point(t + 1e-6) - heavy.point(t - 1e-6)) / 2e-6) < 1e-6
}

test "a line exits only where it passes from right to left" {
  below = Vector { x: 7.5, y: 50.0 }
  [t] = wave.exits(below, Vector { y: -1.0 }) else panic("there should be one exit")
  expect t.is_near(0.25, 1e-9)
  expect wave.exits(below, Vector { y: 1.0 }).is_empty()
}

test "a line that clips a bulge is found, though both ends of the curve are on one side" {
  [t] = wave.exits(Vector { y: 5.625 }, Vector { x: 1.0 }) else panic("there should be one exit")
  expect wave.point(t).y.is_near(5.625, 1e-9) and t < 0.2
}

test "the rising roots are those that small steps find" (a: i8, b: i8, c: i8, d: i8) {
  // The odd fraction keeps the roots from being double, or exactly at an end.
  shift = 0.37
  cubic = Cubic { a: F64(a) + shift, b: F64(b) + shift, c: F64(c) + shift, d: F64(d) + shift }
  var stepped = List<F64>()
  for i in 0..2000 {
    (from, to) = (F64(i) / 2000.0, F64(i + 1) / 2000.0)
    if cubic.at(from) <= 0.0 and cubic.at(to) > 0.0 { stepped.push(from) }
  }

  roots = cubic.rising_roots()
  expect roots.size == stepped.size
  for i, root in roots { expect (root - stepped[i]).abs() < 0.00051 }
}

test "a stretch runs onward unless it turns back, or aside by 45°, at an end or in the middle" {
  line = Curve {
    start: Vector {},
    start_control: Vector { x: 10.0 },
    end_control: Vector { x: 20.0 },
    end: Vector { x: 30.0 },
  }

  expect Curve { ..line, start_control: Vector { x: 10.0, y: 9.0 } }.runs_onward(0.0, 1.0)
  expect not Curve { ..line, start_control: Vector { x: 5.0, y: 6.0 } }.runs_onward(0.0, 1.0)
  expect not Curve { ..line, end_control: Vector { x: 30.1 } }.runs_onward(0.9, 1.0)
  expect Curve { ..line, end_control: Vector { x: 30.1 } }.runs_onward(0.8, 0.9)
  expect not Curve { ..line, start_control: Vector { x: 60.0 } }.runs_onward(0.0, 1.0)
}

test "a weighted curve's control points are those of the whole stretch" {
  heavy = Curve { ..wave, weight: 0.8 }
  expect heavy.control_toward(0.0, 1.0).distance_to(wave.start_control) < 1e-9
  expect heavy.control_toward(1.0, 0.0).distance_to(wave.end_control) < 1e-9
}

test "a stretch's control points make the very same curve" (from: u8, to: u8, fraction: u8) {
  (first, last, t) = (F64(from) / 255.0, F64(to) / 255.0, F64(fraction) / 255.0)
  stretch = Curve {
    start: wave.point(first),
    start_control: wave.control_toward(first, last),
    end_control: wave.control_toward(last, first),
    end: wave.point(last),
  }

  expect stretch.point(t).distance_to(wave.point(first + (last - first) * t)) < 1e-9
}
