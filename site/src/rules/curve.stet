// One piece of the rim. It's a rational cubic Bézier curve, which can be a true arc of a circle or
// an ellipse. A plain Bézier curve only comes close, and dozens of bounces magnify the difference.
import ./vector { Vector }

// Halving a piece this often places a point on it to about a billionth of a unit.
const halvings = 40

// A place on a curve is given by a number t, which is 0 at the start and 1 at the end. The weight
// is how hard both control points pull, compared with the ends.
pub data Curve {
  start: Vector,
  start_control: Vector,
  end_control: Vector,
  end: Vector,
  weight: F64 = 1.0,
}

pub fn Curve.point(self, t: F64) -> Vector {
  Vector { x: @blend(p => p.x).at(t), y: @blend(p => p.y).at(t) } / @blend(_ => 1.0).at(t)
}

// How fast the point moves as t grows, and in which direction.
pub fn Curve.tangent(self, t: F64) -> Vector {
  total = @blend(_ => 1.0)
  slope = Vector { x: @blend(p => p.x).slope(t), y: @blend(p => p.y).slope(t) }
  (slope - @point(t) * total.slope(t)) / total.at(t)
}

// The places where a straight line passes from the curve's right side to its left. On a rim that
// runs clockwise, those are the ways out, and so never the place that the salt has just left.
pub fn Curve.exits(self, origin: Vector, heading: Vector) -> List<F64> {
  @blend(p => heading.cross(p - origin)).rising_roots()
}

// Whether a stretch of the curve keeps heading within 45° of the line between its ends, so that it
// has no room for a loop. The stretch is a Bézier curve too, and never turns further than the lines
// through its own control points do.
pub fn Curve.runs_onward(self, from: F64, to: F64) -> Bool {
  (start, end) = (@point(from), @point(to))
  (start_control, end_control) = (@control_toward(from, to), @control_toward(to, from))
  chord = end - start
  [start_control - start, end_control - start_control, end - end_control].all(
    line => line.cross(chord).abs() < line.dot(chord)
  )
}

// The control point beside t, of the stretch between t and `other`.
fn Curve.control_toward(self, t: F64, other: F64) -> Vector {
  reach = (other - t) / 3.0
  weighted = Vector { x: @blend(p => p.x).ahead(t, reach), y: @blend(p => p.y).ahead(t, reach) }
  weighted / @blend(_ => 1.0).ahead(t, reach)
}

// Some measure of the four points, mixed by their weights.
fn Curve.blend(self, measure: fn(Vector) -> F64) -> Cubic {
  Cubic {
    a: measure(@start),
    b: measure(@start_control) * @weight,
    c: measure(@end_control) * @weight,
    d: measure(@end),
  }
}

// A cubic polynomial in Bézier form. It's exactly `a` at 0 and exactly `d` at 1, so two pieces
// always agree on which side of a line their joint is, and no line can slip between them.
data Cubic { a: F64, b: F64, c: F64, d: F64 }

fn Cubic.at(self, t: F64) -> F64 {
  u = 1.0 - t
  u * u * (u * @a + 3.0 * t * @b) + t * t * (3.0 * u * @c + t * @d)
}

fn Cubic.slope(self, t: F64) -> F64 {
  u = 1.0 - t
  3.0 * (u * u * (@b - @a) + 2.0 * u * t * (@c - @b) + t * t * (@d - @c))
}

// Where it would get to from t, if its slope didn't change.
fn Cubic.ahead(self, t: F64, reach: F64) -> F64 { @at(t) + @slope(t) * reach }

// Where it goes from negative to positive, between 0 and 1.
fn Cubic.rising_roots(self) -> List<F64> {
  var roots = List<F64>()
  if min(min(@a, @b), min(@c, @d)) > 0.0 or max(max(@a, @b), max(@c, @d)) <= 0.0 { return roots }

  // From one turning point to the next, there's at most one root.
  var from = 0.0
  for to in @turning_points() + [1.0] {
    if @at(from) <= 0.0 and @at(to) > 0.0 { roots.push(@root_between(from, to)) }
    from = to
  }

  roots
}

// Where its slope is zero, between 0 and 1 and in order. This form of the quadratic formula stays
// accurate when the square's term is tiny, and its divisions by zero fall outside the range.
fn Cubic.turning_points(self) -> List<F64> {
  square = @d - 3.0 * @c + 3.0 * @b - @a
  half_linear = @a - 2.0 * @b + @c
  constant = @b - @a
  discriminant = half_linear * half_linear - square * constant
  if discriminant < 0.0 { return [] }

  q = -(half_linear + discriminant.sqrt().copysign(half_linear))
  var points = [q / square, constant / q].filter(t => 0.0 < t < 1.0)
  if points.size == 2 and points[0] > points[1] { points.reverse() }
  points
}

fn Cubic.root_between(self, from: F64, to: F64) -> F64 {
  var below = from, above = to
  for _ in 0..halvings {
    middle = (below + above) / 2.0
    if @at(middle) > 0.0 { above = middle } else { below = middle }
  }

  (below + above) / 2.0
}
