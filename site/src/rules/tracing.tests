// A slow, plain model of a rim, to check the real one against. It knows only the curves' points,
// and so shares nothing with the marks, the tangents or the search for a hit.
import ./curve { Curve }
import ./samples
import ./vector { Vector }

const points_per_curve = 120

pub type Tracing { curves: List<Curve>, pub readonly points: List<Vector> }

pub fn Tracing.of(curves: [Curve]) -> Tracing {
  points = List.filled_by(curves.size * points_per_curve, i => point_on(curves, F64(i)))
  Tracing { curves, points }
}

// The position counts points, and may fall between two of them or go on round the rim.
pub fn Tracing.point(self, position: F64) -> Vector { point_on(@curves, position) }

fn point_on(curves: [Curve], position: F64) -> Vector {
  pieces = position / F64(points_per_curve)
  index = pieces.floor().to_int() else panic("a position isn't a number")
  curves[index.floor_mod(curves.size)].point(pieces - pieces.floor())
}

// A step of length one along the rim, clockwise.
pub fn Tracing.direction(self, position: F64) -> Vector {
  (@point(position + 1e-5) - @point(position - 1e-5)).with_length(1.0)
}

pub fn Tracing.position_nearest(self, target: Vector) -> F64 {
  var best = 0.0, least = F64.infinity()
  for i, point in @points {
    if point.distance_to(target) < least {
      best = F64(i)
      least = point.distance_to(target)
    }
  }

  var step = 1.0
  for _ in 0..30 {
    best = [best, best - step, best + step].min_by(
      position => @point(position).distance_to(target).ordered_bits()
    ) else best
    step /= 2.0
  }

  best
}

// How far round the rim a position is, from the top handle.
pub fn Tracing.length_to(self, position: F64) -> F64 {
  var length = 0.0, at = 0.0
  while at < position {
    length += @point(at).distance_to(@point(min(at + 1.0, position)))
    at += 1.0
  }

  length
}

// Whether the rim goes once round a point, clockwise.
pub fn Tracing.encloses(self, target: Vector) -> Bool {
  var swept = 0.0
  for i, point in @points {
    (from, to) = (point - target, @points[(i + 1) % @points.size] - target)
    swept += from.cross(to).atan2(from.dot(to))
  }

  swept.to_degrees().is_near(360.0, 1.0)
}

// The smallest loops form at the joints, so it looks at those much more closely.
pub fn Tracing.crosses_itself(self) -> Bool {
  if any_sides_cross(@points + @points[..1]) { return true }
  for joint in 0..@points.size by points_per_curve {
    if any_sides_cross(List.filled_by(200, i => @point(F64(joint) + F64(i - 100) / 25.0))) {
      return true
    }
  }

  false
}

fn any_sides_cross(line: [Vector]) -> Bool {
  for later in 1..line.size - 1 {
    for earlier in 0..later - 1 {
      (a, b, c, d) = (line[earlier], line[earlier + 1], line[later], line[later + 1])
      if are_on_opposite_sides(a, b, c, d) and are_on_opposite_sides(c, d, a, b) { return true }
    }
  }

  false
}

// Points in a straight row are on neither side, whatever rounding says.
fn are_on_opposite_sides(from: Vector, to: Vector, first: Vector, second: Vector) -> Bool {
  (to - from).cross(first - from) * (to - from).cross(second - from) < -1e-22
}

// Whether the rim passes through a straight run, anywhere but within a hair of its ends.
pub fn Tracing.cuts(self, from: Vector, to: Vector) -> Bool {
  heading = (to - from).with_length(1.0)

  // Points that are on the line to within rounding say nothing about which side the rim is on.
  var last: (Int, Bool)? = none
  for i in 0..@points.size + points_per_curve {
    aside = heading.cross(@points[i % @points.size] - from)
    if aside.abs() < 1e-9 { continue }

    if last is some((before, was_right)) and was_right != (aside > 0.0) {
      ahead = heading.dot(@crossing(F64(before), F64(i), from, heading) - from)
      if 0.01 < ahead < from.distance_to(to) - 0.01 { return true }
    }

    last = (i, aside > 0.0)
  }

  false
}

// Where the rim meets a line, between two positions that are on opposite sides of it.
fn Tracing.crossing(self, first: F64, last: F64, origin: Vector, heading: Vector) -> Vector {
  starts_right = heading.cross(@point(first) - origin) > 0.0
  var before = first, after = last
  for _ in 0..24 {
    middle = (before + after) / 2.0
    is_right = heading.cross(@point(middle) - origin) > 0.0
    if is_right == starts_right { before = middle } else { after = middle }
  }

  @point(before)
}

test "the model sees a run that goes through the peanut's waist" {
  peanut = Tracing.of(samples.rim_of(samples.unbent(:peanut)).curves)
  expect peanut.cuts(Vector { x: -215.0, y: -150.1 }, Vector { x: 215.0, y: -150.1 })
  expect not peanut.cuts(Vector { x: -215.0, y: -149.9 }, Vector { x: 215.0, y: -149.9 })
  expect not peanut.cuts(Vector { y: 150.0 }, Vector { y: -150.0 })
  expect peanut.encloses(Vector { y: -149.0 }) and not peanut.encloses(Vector { y: -151.0 })
}
