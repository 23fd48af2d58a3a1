import ./angle { degree }
import ./samples
import ./shape { Shape }
import ./tracing { Tracing }

fn rim_of(start: Shape) -> Rim { samples.rim_of(samples.unbent(start)) }

test "on the round table, a shot from halfway out draws a triangle" {
  shot = Shot.across(rim_of(:round), Vector { y: -145.0 }, 90 * degree, 4)
  corners = [Vector { x: 251.15, y: -145.0 }, Vector { y: 290.0 }, Vector { x: -251.15, y: -145.0 }]
  expect shot.legs.size == 4
  for i, leg in shot.legs { expect leg.hit.at.distance_to(corners[i % 3]) < 0.2 }
  expect shot.length().is_near(3.5 * 502.29, 0.5)
}

test "on the round table, a shot through the middle never drifts from its line" {
  aim = each(0..45) * degree
  last = Shot.across(rim_of(:round), Vector {}, aim, 96).legs[95]
  expect last.hit.at.distance_to(angle.step(aim) * -290.0) < 0.1
}

test "on the ellipse, a shot from one focus goes through the other" {
  focus = Vector { x: (400.0 * 400.0 - 260.0 * 260.0).sqrt() }
  shot = Shot.across(rim_of(:ellipse), focus, (each(0..36) * 10 + 3) * degree, 2)
  other = focus * -1.0
  expect other.distance_to(other.nearest_between(shot.legs[1].from, shot.legs[1].hit.at)) < 0.1
}

test "on the ellipse, a shot between the foci is trapped away from both ends" {
  shot = Shot.across(rim_of(:ellipse), Vector {}, 25 * degree, 96)
  expect shot.legs.size == 96 and shot.legs.all(leg => leg.hit.at.x.abs() < 200.0)
}

test "on the stadium, the same shot reaches both ends" {
  shot = Shot.across(rim_of(:stadium), Vector {}, 25 * degree, 96)
  expect shot.legs.any(leg => leg.hit.at.x > 380.0) and shot.legs.any(leg => leg.hit.at.x < -380.0)
}

test "the trail ends wherever the salt has got to" {
  shot = Shot.across(rim_of(:round), Vector {}, 90 * degree, 2)
  expect shot.trail(0.0).map(point => point.x.round()) == [0.0, 0.0]
  expect shot.trail(300.0).map(point => point.x.round()) == [0.0, 290.0, 280.0]
  expect shot.trail(shot.length()).map(point => point.x.round()) == [0.0, 290.0, -290.0]
}

type Pull = Int where -150 <= it <= 150

// Checks every leg and every bounce against the model.
fn expect_sound(traced: Tracing, shot: Shot, bounces: Size) {
  expect shot.legs.size == bounces
  expect traced.encloses(shot.start)
  for i, leg in shot.legs {
    position = traced.position_nearest(leg.hit.at)
    expect traced.point(position).distance_to(leg.hit.at) < 1e-6
    expect not traced.cuts(leg.from, leg.hit.at)

    // The line that's drawn has the heading that the claims are about.
    arriving = (leg.hit.at - leg.from).with_length(1.0)
    expect arriving.distance_to(angle.step(leg.heading)) < 1e-6

    next = shot.legs.get(i + 1) else break
    (along, leaving) = (traced.direction(position), (next.hit.at - next.from).with_length(1.0))
    expect leaving.dot(along).is_near(arriving.dot(along), 1e-5)
    expect leaving.cross(along).is_near(-arriving.cross(along), 1e-5)
    expect along.cross(leaving) > 0.0
  }
}

test "on any table, the salt makes every bounce, stays on the table, and leaves as it arrived" (
  start: Shape,
  seed: Int,
  spot: (Pull, Pull),
  aim: Angle,
) {
  set_time_limit(3m)
  table_rim = samples.rim_of(samples.bent(start, seed))
  salt = table_rim.free_spot_near(Vector { x: F64(spot.0), y: F64(spot.1) } * 3.0)
  expect_sound(Tracing.of(table_rim.curves), Shot.across(table_rim, salt, aim, 180), 180)
}

// The top of the peanut's waist is at (0, -150), so each of these is exactly a tangent to it.
test "salt that just touches a dent goes on, and doesn't stick to it" {
  peanut = rim_of(:peanut)
  shot = Shot.across(peanut, Vector { x: F64(each(-90..-65)), y: -150.0 }, 90 * degree, 12)
  expect_sound(Tracing.of(peanut.curves), shot, 12)
  expect shot.legs[..2].any(leg => leg.hit.at.distance_to(Vector { x: 360.37, y: -150.0 }) < 0.01)
}

// The dent ends at (170, -190), running level. The rim then curves in across the salt's way.
test "salt that just touches the place where a dent becomes a bulge doesn't get out" {
  table_rim = samples.rim_of(samples.unbent(:stadium).pulled(1, Vector { y: 40.0 }, false))
  shot = Shot.across(table_rim, Vector { x: F64(10 * each(-20..0)), y: -190.0 }, 90 * degree, 96)
  expect_sound(Tracing.of(table_rim.curves), shot, 96)
}

// The places where the rim curves away from the table, for some way to either side.
fn dents(traced: Tracing) -> List<F64> {
  List.filled_by(traced.points.size, i => F64(i)).filter(position => {
    (tip, along) = (traced.point(position), traced.direction(position))
    [-20.0, -10.0, -3.0, -1.0, 1.0, 3.0, 10.0, 20.0].all(
      away => along.cross(traced.point(position + away) - tip) < -5e-4 * away * away
    )
  })
}

test "a leg that clips a dent bounces off it, however slightly, and one that misses it goes by" (
  start: Shape,
  seed: Int,
  choice: u16,
  is_clockwise: Bool,
) {
  set_time_limit(3m)
  table_rim = samples.rim_of(samples.bent(start, seed))
  traced = Tracing.of(table_rim.curves)
  places = dents(traced)
  if places.is_empty() { return }

  position = places[Int(choice) % places.size]
  (tip, along) = (traced.point(position), traced.direction(position))
  way = if is_clockwise { 1.0 } else { -1.0 }
  aim = angle.of(along * way)
  run_up = (tip - traced.point(position - 20.0 * way)).dot(angle.step(aim))
  for depth in [0.1, 1e-3, 1e-6, 1e-9, 1e-13, 0.0, -1e-13, -1e-9, -1e-3] {
    salt = tip - angle.step(aim) * run_up - along.turned_right() * depth
    shot = Shot.across(table_rim, salt, aim, 4)
    expect_sound(traced, shot, 4)

    // Within rounding of the tip it may do either, but it never bounces there twice.
    if depth > 1e-10 { expect shot.legs[0].length() < run_up }
    if depth < -1e-10 { expect shot.legs[0].length() > run_up + 1.0 }
    expect shot.legs[1].length() > 1.0
  }
}
