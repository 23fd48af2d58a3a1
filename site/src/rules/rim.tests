import math { tau }
import ./angle { degree }
import ./samples
import ./shape { Handle, Shape }
import ./tracing { Tracing }

fn bent(start: Shape, pulls: [(Handle, F64, F64)]) -> Rim {
  var all = List.filled(shape.handle_count, Vector {})
  for (handle, x, y) in pulls { all[handle] = Vector { x, y } }
  Rim.along(shape.curves_through(shape.knots(start, all)))
}

test "every starting shape is accepted" { _ = bent(each(Shape.all), []) }

test "a rim that's pulled through its far side is refused, and the crossing is pointed out" {
  _ = bent(:stadium, [(0, 0.0, 520.0)]) catch refusal {
    expect refusal.fault == :crosses_itself
    expect refusal.at.y.is_near(200.0, 40.0) and refusal.at.x.abs() < 170.0
    return
  }

  expect false
}

test "other shapes that couldn't be built are refused" {
  expect bent(:peanut, [(0, 0.0, 280.0)]) fails Refusal { fault: :pinched, .. }
  expect bent(:round, [(2, -270.0, 0.0), (6, 270.0, 0.0)]) fails Refusal { fault: :kinked, .. }
  expect bent(:round, [(2, -580.0, 0.0), (6, 580.0, 0.0)]) fails Refusal { fault: :inside_out, .. }
  expect bent(:round, [(2, 151.0, 0.0)]) fails Refusal { fault: :too_large, .. }
  expect bent(:round, [(4, 0.0, 31.0)]) fails Refusal { fault: :too_large, .. }
}

// The peanut's waist is 300 across, and each side's wood is 18 thick.
test "a waist is pinched just when it has no room for the wood" {
  expect bent(:peanut, [(0, 0.0, 131.0), (4, 0.0, -131.0)]) succeeds
  expect bent(:peanut, [(0, 0.0, 133.0), (4, 0.0, -133.0)]) fails Refusal { fault: :pinched, .. }
}

test "a table that's squashed flat, or into a point, is refused" {
  expect bent(:round, [(2, -290.0, 0.0), (6, 290.0, 0.0)]) fails Refusal { .. }
  expect bent(:round, [
    (0, 0.0, 290.0), (2, -290.0, 0.0), (4, 0.0, -290.0), (6, 290.0, 0.0),
  ]) fails Refusal { .. }
}

test "places are measured along the rim" {
  round = bent(:round, [])
  expect round.length().is_near(290.0 * tau, 0.1)
  place = round.place_at(round.length() / 12.0)
  expect place.at.distance_to(Vector { x: 145.0, y: -251.147 }) < 0.01
  expect place.inward().distance_to(Vector { x: -0.5, y: 0.866 }) < 0.001

  // Between two marks a place is estimated, and this straight side's marks are unevenly spaced.
  expect bent(:stadium, []).place_at(100.0).at.distance_to(Vector { x: 100.0, y: -230.0 }) < 0.2
}

test "a run stops at the nearest stretch of rim, and not at one beyond it" {
  hit = bent(:peanut, []).first_hit(Vector { x: -215.0, y: -190.0 }, 90 * degree)
    else panic("missed")
  expect -150.0 < hit.at.x < -50.0 and hit.at.y.is_near(-190.0, 1e-6)
}

test "a run that's aimed exactly at a joint hits it" {
  hit = bent(:round, []).first_hit(Vector {}, each(0..8) * 45 * degree) else panic("missed")
  expect hit.at.length().is_near(290.0, 1e-6)
}

test "the salt stays where it's put, unless that's off the table or against the rim" {
  round = bent(:round, [])
  expect round.free_spot_near(Vector { x: 270.0 }) == Vector { x: 270.0 }
  expect round.free_spot_near(Vector { x: each(285.0, 400.0) }).distance_to(Vector { x: 273.0 })
    < 0.01
}

test "a margin is measured to the rim, and not just to its marks" {
  (stadium, x) = (bent(:stadium, []), F64(each(0..20)))
  expect stadium.surrounds(Vector { x, y: -213.99 }, 16.0)
  expect not stadium.surrounds(Vector { x, y: -214.01 }, 16.0)
}

fn curves_of(start: Shape, pulls: [(Int, Int)]) -> List<Curve> {
  shape.curves_through(shape.knots(start, pulls.map(((x, y)) => Vector { x: F64(x), y: F64(y) })))
}

// The same curves, but with each knot's arm just as the pulls leave it.
fn raw_curves_of(start: Shape, pulls: [(Int, Int)]) -> List<Curve> {
  ring = shape.knots(start, pulls.map(((x, y)) => Vector { x: F64(x), y: F64(y) }))
  var curves = shape.curves_through(ring)
  for i, edit curve in curves {
    curve.start_control = curve.start + ring[i].arm
    curve.end_control = curve.end - ring[(i + 1) % ring.size].arm
  }

  curves
}

// In each of these a handle's raw arm has shrunk to almost nothing and points backward, so the rim
// ties a loop, or folds back on itself, in less than a tenth of a unit.
const hidden_loops: List<(Shape, [(Int, Int); 8])> = [
  (
    :ellipse,
    [(270, -2), (-43, 72), (-35, -39), (-72, -18), (262, -214), (506, 62), (62, 234), (127, -234)],
  ),
  (
    :stadium,
    [(385, 12), (7, 66), (-232, 14), (195, 7), (-92, -63), (-145, 108), (88, -78), (28, -33)],
  ),
  (
    :cushion,
    [(-87, 0), (-46, -21), (-79, 23), (-85, -65), (133, -157), (237, 193), (-28, -85), (162, 14)],
  ),
]

test "a loop that fits between two marks is refused" {
  (start, pulls) = hidden_loops[each(0..3)]
  expect Rim.along(raw_curves_of(start, pulls)) fails Refusal { fault: :kinked, .. }
}

test "the closer look below would see such a loop" {
  (start, pulls) = hidden_loops[each(0, 1)]
  expect Tracing.of(raw_curves_of(start, pulls)).crosses_itself()
}

test "a player who makes those pulls gets no loop" {
  (start, pulls) = hidden_loops[each(0..3)]
  expect not Tracing.of(curves_of(start, pulls)).crosses_itself()
}

type Pull = Int where -400 <= it <= 400

test "an accepted rim doesn't cross itself when it's looked at more closely, and has room for salt" (
  start: Shape,
  pulls: [(Handle, Pull, Pull); 2],
) {
  set_time_limit(3m)
  rim = bent(start, pulls.map(((handle, x, y)) => (handle, F64(x), F64(y)))) catch _ { return }
  expect not Tracing.of(rim.curves).crosses_itself()
  expect rim.surrounds(rim.free_spot_near(Vector { x: 440.0, y: 100.0 }), 15.0)
}

test "nor does one that's bent by every handle, or shrunk as far as it will go" (
  start: Shape,
  seed: Int,
  is_tight: Bool,
) {
  set_time_limit(3m)
  plan = if is_tight { samples.tight(start, seed) } else { samples.bent(start, seed) }
  expect not Tracing.of(samples.rim_of(plan).curves).crosses_itself()
}

type Nudge = Int where -8 <= it <= 8

test "every shape is still accepted when all its handles are nudged" (
  start: Shape,
  pulls: [(Nudge, Nudge); 8],
) {
  expect Rim.along(curves_of(start, pulls.map(((x, y)) => (Int(x), Int(y))))) succeeds
}

type Slide = Int where -200 <= it <= 200

// The ends may be bent past building, but that is no fault of the sides.
test "a straight side never doubles back, however its handles slide along it" (slides: [Slide; 8]) {
  curves = curves_of(:stadium, slides.map(x => (Int(x), 0)))
  sides = [curves[7], curves[0], curves[3], curves[4]]
  if sides.any(side => (side.end.x - side.start.x) * -side.start.y / 230.0 < 10.0) { return }

  for side in sides {
    for i in 0..100 {
      step = side.point(F64(i + 1) / 100.0) - side.point(F64(i) / 100.0)
      expect step.dot(side.end - side.start) > 0.0
    }
  }
}

test "a stadium can be shortened until it has hardly any straight side left" {
  (handle, is_mirrored, furthest) =
    each((2, false, 260), (6, false, -260), (2, true, 220), (1, false, 150), (1, true, 150))
  for part in 1..=10 {
    by = Vector { x: F64(-furthest * part / 10) }
    expect samples.rim_of(samples.unbent(:stadium).pulled(handle, by, is_mirrored)) succeeds
  }
}

test "however tight the table, the salt is set down on it and clear of the wood" (
  start: Shape,
  seed: Int,
  is_tight: Bool,
  wanted: (Pull, Pull),
) {
  set_time_limit(3m)
  rim = samples.rim_of(
    if is_tight { samples.tight(start, seed) } else { samples.bent(start, seed) }
  )
  traced = Tracing.of(rim.curves)
  spot = rim.free_spot_near(Vector { x: F64(wanted.0), y: F64(wanted.1) })

  // The saltcellar is drawn with a radius of 15.
  expect traced.encloses(spot) and traced.points.all(point => point.distance_to(spot) > 15.0)
}

fn circle_curves(radius: Int) -> List<Curve> {
  by = 290 - radius
  curves_of(:round, [(0, by), (0, 0), (-by, 0), (0, 0), (0, -by), (0, 0), (by, 0), (0, 0)])
}

test "the smallest round table has room for the salt, and a smaller one is refused" {
  smallest = Rim.along(circle_curves(21))
  expect smallest.free_spot_near(Vector { x: 400.0 }).distance_to(Vector { x: 4.0 }) < 0.01
  expect Rim.along(circle_curves(19)) fails Refusal { fault: :kinked, .. }
}

test "a rim with no room for the salt would be refused for that alone" {
  curves = circle_curves(15)
  marks = List.filled_by(8 * marks_per_curve, i => place_on(curves, F64(i)).at)
  expect refuse_cramped(curves, marks) fails Refusal { fault: :pinched, .. }
}
