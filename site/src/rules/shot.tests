import ./angle { degree }
import ./curve { Curve }
import ./shape { Handle, Shape }

fn rim_of(start: Shape) -> Rim {
  Rim.along(shape.curves_through(shape.knots(start, List.filled(shape.handle_count, Vector {}))))
}

test "on the round table, a shot from halfway out draws a triangle" {
  shot = Shot.across(rim_of(:round), Vector { y: -145.0 }, 90 * degree, 4)
  corners = [Vector { x: 251.15, y: -145.0 }, Vector { y: 290.0 }, Vector { x: -251.15, y: -145.0 }]
  expect shot.legs.size == 4
  for i, leg in shot.legs { expect leg.hit.at.distance_to(corners[i % 3]) < 0.2 }
  expect shot.length().is_near(3.5 * 502.29, 0.5)
}

test "on the round table, a shot through the middle never drifts from its line" {
  aim = each(0..45) * degree
  last = Shot.across(rim_of(:round), Vector {}, aim, 96).legs[95]
  expect last.hit.at.distance_to(angle.step(aim) * -290.0) < 0.1
}

test "on the ellipse, a shot from one focus goes through the other" {
  focus = Vector { x: (400.0 * 400.0 - 260.0 * 260.0).sqrt() }
  shot = Shot.across(rim_of(:ellipse), focus, (each(0..36) * 10 + 3) * degree, 2)
  other = focus * -1.0
  expect other.distance_to(other.nearest_between(shot.legs[1].from, shot.legs[1].hit.at)) < 0.1
}

test "on the ellipse, a shot between the foci is trapped away from both ends" {
  shot = Shot.across(rim_of(:ellipse), Vector {}, 25 * degree, 96)
  expect shot.legs.size == 96 and shot.legs.all(leg => leg.hit.at.x.abs() < 200.0)
}

test "on the stadium, the same shot reaches both ends" {
  shot = Shot.across(rim_of(:stadium), Vector {}, 25 * degree, 96)
  expect shot.legs.any(leg => leg.hit.at.x > 380.0) and shot.legs.any(leg => leg.hit.at.x < -380.0)
}

test "the trail ends wherever the salt has got to" {
  shot = Shot.across(rim_of(:round), Vector {}, 90 * degree, 2)
  expect shot.trail(0.0).map(point => point.x.round()) == [0.0, 0.0]
  expect shot.trail(300.0).map(point => point.x.round()) == [0.0, 290.0, 280.0]
  expect shot.trail(shot.length()).map(point => point.x.round()) == [0.0, 290.0, -290.0]
}

type Pull = Int where -150 <= it <= 150

// This finds the rim's direction from its points alone, so it shares nothing with `first_hit`.
fn direction_near(table_rim: Rim, point: Vector) -> Vector {
  curve = table_rim.curves.min_by(
    each => each.point(nearest_t(each, point)).distance_to(point).ordered_bits()
  ) else panic("a rim has curves")
  t = nearest_t(curve, point)
  expect curve.point(t).distance_to(point) < 0.001
  (curve.point(t + 1e-6) - curve.point(t - 1e-6)).with_length(1.0)
}

fn nearest_t(piece: Curve, point: Vector) -> F64 {
  var best = 0.5, spacing = 0.025
  for _ in 0..8 {
    tries = List.filled_by(41, i => (best + F64(i - 20) * spacing).clamp(0.0, 1.0))
    best = tries.min_by(t => piece.point(t).distance_to(point).ordered_bits()) else best
    spacing /= 10.0
  }

  best
}

fn touches(table_rim: Rim, point: Vector) -> Bool {
  table_rim.curves.any(piece => piece.point(nearest_t(piece, point)).distance_to(point) < 1.0)
}

test "on any table, the salt makes every bounce, stays on the table, and leaves as it arrived" (
  start: Shape,
  handle: Handle,
  pull: (Pull, Pull),
  spot: (Pull, Pull),
  aim: Angle,
) {
  var pulls = List.filled(shape.handle_count, Vector {})
  pulls[handle] = Vector { x: F64(pull.0), y: F64(pull.1) }
  table_rim = Rim.along(shape.curves_through(shape.knots(start, pulls))) catch _ { return }
  salt = table_rim.free_spot_near(Vector { x: F64(spot.0), y: F64(spot.1) } * 3.0)
  legs = Shot.across(table_rim, salt, aim, 96).legs
  expect legs.size == 96

  // The marks cut the rim's corners, so a point that's very near it may fall on either side.
  for leg in legs[..12] {
    for tenth in 1..10 {
      point = leg.from.toward(leg.hit.at, F64(tenth) / 10.0)
      expect table_rim.surrounds(point, 0.0) or touches(table_rim, point)
    }
  }

  for i in 0..3 {
    along = direction_near(table_rim, legs[i].hit.at)
    arriving = (legs[i].hit.at - legs[i].from).with_length(1.0)
    leaving = (legs[i + 1].hit.at - legs[i + 1].from).with_length(1.0)
    expect leaving.dot(along).is_near(arriving.dot(along), 1e-4)
    expect leaving.cross(along).is_near(-arriving.cross(along), 1e-4)
  }
}
