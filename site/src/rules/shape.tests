fn pulled(shape: Shape, pulls: [(Handle, Vector)]) -> List<Knot> {
  var all = List.filled(handle_count, Vector {})
  for (handle, pull) in pulls { all[handle] = pull }
  knots(shape, all)
}

fn points_of(ring: [Knot]) -> List<Vector> {
  curves_through(ring).flat_map(curve => List.filled_by(10, i => curve.point(F64(i) / 10.0)))
}

test "the round table is a circle" {
  for point in points_of(pulled(:round, [])) { expect point.length().is_near(290.0, 1e-9) }
}

test "pulling opposite handles apart makes a true ellipse" {
  for point in points_of(pulled(:round, [(2, Vector { x: 110.0 }), (6, Vector { x: -110.0 })])) {
    expect (point.x / 400.0).hypot(point.y / 290.0).is_near(1.0, 1e-12)
  }
}

test "the stadium is everywhere 230 from the line down its middle" {
  for point in points_of(pulled(:stadium, [])) {
    middle = point.nearest_between(Vector { x: -170.0 }, Vector { x: 170.0 })
    expect point.distance_to(middle).is_near(230.0, 1e-9)
  }
}

test "a handle goes where it's pulled, and the other large ones stay put" (
  shape: Shape,
  handle: Handle,
  x: i8,
  y: i8,
) {
  pull = Vector { x: F64(x), y: F64(y) }
  (before, after) = (pulled(shape, []), pulled(shape, [(handle, pull)]))
  expect after[handle].at.distance_to(before[handle].at + pull) < 1e-9
  for other in 0..handle_count by 2 {
    if other != handle { expect after[other].at.distance_to(before[other].at) < 1e-9 }
  }
}

test "each piece joins the next without a gap or a corner" (shape: Shape, pulls: [(i8, i8); 8]) {
  curves = curves_through(knots(shape, pulls.map(((x, y)) => Vector { x: F64(x), y: F64(y) })))
  for i, curve in curves {
    next = curves[(i + 1) % curves.size]
    expect curve.end == next.start
    expect curve.tangent(1.0).with_length(1.0).distance_to(next.tangent(0.0).with_length(1.0))
      < 1e-9
  }
}
