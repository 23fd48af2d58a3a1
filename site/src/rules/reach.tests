import ./angle { Angle, degree }
import ./rim { Rim }
import ./shape { Shape }

fn shot_on(start: Shape, from: Vector, aim: Angle, bounces: Size) -> Shot {
  ring = shape.knots(start, List.filled(shape.handle_count, Vector {}))
  Shot.across(Rim.along(shape.curves_through(ring)), from, aim, bounces)
}

const east = Reach { center: Vector { x: 290.0 }, radius: 50.0 }

test "a bounce within reach is one visit, and coming back is another" {
  expect east.visits(shot_on(:round, Vector {}, 90 * degree, 4)).map(at => at.round())
    == [240.0, 1400.0]
}

test "salt that only passes by is a visit, and a near miss isn't" {
  shot = shot_on(:round, Vector { y: 200.0 }, 0, 1)
  expect Reach { center: Vector { x: 30.0 }, radius: 50.0 }.visits(shot).map(at => at.round())
    == [160.0]
  expect Reach { center: Vector { x: 50.1 }, radius: 50.0 }.visits(shot).is_empty()
}

test "the very edge of a circle is within reach" {
  expect east.holds(Vector { x: 260.0, y: 40.0 }) and not east.holds(Vector { x: 260.0, y: 40.001 })
}

test "a guest behind the salt isn't visited" {
  expect east.visits(shot_on(:round, Vector {}, 270 * degree, 1)).is_empty()
}

test "salt that's set down within reach is one visit, even if it first bounces there" {
  expect east.visits(shot_on(:round, Vector { x: 260.0 }, 90 * degree, 2)) == [0.0]
}

test "salt that skims along the rim bounces several times in one visit" {
  shot = shot_on(:round, Vector { y: -289.0 }, 90 * degree, 18)
  wide = Reach { ..east, radius: 100.0 }

  // They are 9.5° apart, from 71.4° to 109.5°.
  expect shot.legs.count(leg => wide.holds(leg.hit.at)) == 5
  expect wide.visits(shot).size == 1
}

test "the visits are those that you'd see by following the salt in small steps" (
  start: Shape,
  aim: Angle,
  center: (i8, i8),
  radius: u8,
) {
  shot = shot_on(start, Vector { x: 40.0, y: 30.0 }, aim, 6)
  reach = Reach {
    center: Vector { x: F64(center.0), y: F64(center.1) } * 3.0,
    radius: F64(radius) + 20.5,
  }

  var seen = List<F64>(), was_within = false, passed = 0.0
  for leg in shot.legs {
    // A leg that barely clips the disc could fall between two steps, so steps can't judge it.
    closest = reach.center.distance_to(reach.center.nearest_between(leg.from, leg.hit.at))
    if closest.is_near(reach.radius, 0.01) { return }

    for step in 0..=2000 {
      fraction = F64(step) / 2000.0
      is_within = leg.from.toward(leg.hit.at, fraction).distance_to(reach.center) <= reach.radius
      if is_within and not was_within { seen.push(passed + fraction * leg.length()) }
      was_within = is_within
    }

    passed += leg.length()
  }

  visits = reach.visits(shot)
  expect visits.size == seen.size
  for i, visit in visits { expect visit.is_near(seen[i], 0.5) }
}
