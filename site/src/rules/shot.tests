import ./angle { degree }
import ./samples
import ./shape { Shape }
import ./tracing { Tracing }

fn rim_of(start: Shape) -> Rim { samples.rim_of(samples.unbent(start)) }

test "on the round table, a shot from halfway out draws a triangle" {
  shot = Shot.across(rim_of(:round), Vector { y: -145.0 }, 90 * degree, 4)
  corners = [Vector { x: 251.15, y: -145.0 }, Vector { y: 290.0 }, Vector { x: -251.15, y: -145.0 }]
  expect shot.legs.size == 4
  for i, leg in shot.legs { expect leg.hit.at.distance_to(corners[i % 3]) < 0.2 }
  expect shot.length().is_near(3.5 * 502.29, 0.5)
}

test "on the round table, a shot through the middle never drifts from its line" {
  aim = each(0..45) * degree
  last = Shot.across(rim_of(:round), Vector {}, aim, 96).legs[95]
  expect last.hit.at.distance_to(angle.step(aim) * -290.0) < 0.1
}

test "on the ellipse, a shot from one focus goes through the other" {
  focus = Vector { x: (400.0 * 400.0 - 260.0 * 260.0).sqrt() }
  shot = Shot.across(rim_of(:ellipse), focus, (each(0..36) * 10 + 3) * degree, 2)
  other = focus * -1.0
  expect other.distance_to(other.nearest_between(shot.legs[1].from, shot.legs[1].hit.at)) < 0.1
}

test "on the ellipse, a shot between the foci is trapped away from both ends" {
  shot = Shot.across(rim_of(:ellipse), Vector {}, 25 * degree, 96)
  expect shot.legs.size == 96 and shot.legs.all(leg => leg.hit.at.x.abs() < 200.0)
}

test "on the stadium, the same shot reaches both ends" {
  shot = Shot.across(rim_of(:stadium), Vector {}, 25 * degree, 96)
  expect shot.legs.any(leg => leg.hit.at.x > 380.0) and shot.legs.any(leg => leg.hit.at.x < -380.0)
}

test "the trail ends wherever the salt has got to" {
  shot = Shot.across(rim_of(:round), Vector {}, 90 * degree, 2)
  expect shot.trail(0.0).map(point => point.x.round()) == [0.0, 0.0]
  expect shot.trail(300.0).map(point => point.x.round()) == [0.0, 290.0, 280.0]
  expect shot.trail(shot.length()).map(point => point.x.round()) == [0.0, 290.0, -290.0]
}

type Pull = Int where -150 <= it <= 150

// Checks every leg and every bounce against the model.
fn expect_sound(traced: Tracing, shot: Shot, bounces: Size) {
  expect shot.legs.size == bounces
  expect traced.encloses(shot.start)
  for i, leg in shot.legs {
    position = traced.position_nearest(leg.hit.at)
    expect traced.point(position).distance_to(leg.hit.at) < 1e-6
    expect not traced.cuts(leg.from, leg.hit.at)

    // The line that's drawn has the heading that the claims are about.
    arriving = (leg.hit.at - leg.from).with_length(1.0)
    expect arriving.distance_to(angle.step(leg.heading)) < 1e-6

    next = shot.legs.get(i + 1) else break
    (along, leaving) = (traced.direction(position), (next.hit.at - next.from).with_length(1.0))
    expect leaving.dot(along).is_near(arriving.dot(along), 1e-5)
    expect leaving.cross(along).is_near(-arriving.cross(along), 1e-5)
    expect along.cross(leaving) > 0.0
  }
}

test "on any table, the salt makes every bounce, stays on the table, and leaves as it arrived" (
  start: Shape,
  seed: Int,
  spot: (Pull, Pull),
  aim: Angle,
) {
  set_time_limit(3m)
  table_rim = samples.rim_of(samples.bent(start, seed))
  salt = table_rim.free_spot_near(Vector { x: F64(spot.0), y: F64(spot.1) } * 3.0)
  expect_sound(Tracing.of(table_rim.curves), Shot.across(table_rim, salt, aim, 96), 96)
}
