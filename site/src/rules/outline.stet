// A closed line through points on a fine grid. The coordinates are whole numbers, so whether it
// crosses itself has an exact answer.
import ./vector { Vector }

const points_per_unit = 256.0
const farthest = 2_000_000

pub type Coordinate = Int where -farthest <= it <= farthest
pub data Point { x: Coordinate, y: Coordinate }

// Edge number i runs from corner i to the next one, and the last edge closes the loop.
pub type Outline { pub readonly corners: List<Point> }
  claim never_meets_itself(@corners)

pub data Crossing { first_edge: Size, second_edge: Size }

pub fn Point.near(place: Vector) -> Point {
  Point {
    x: (place.x * points_per_unit).round().to_int_clamped(-farthest, farthest),
    y: (place.y * points_per_unit).round().to_int_clamped(-farthest, farthest),
  }
}

pub spec fn never_meets_itself(corners: [Point]) -> Bool {
  every later in 0..corners.size {
    every earlier in 0..later { keep_apart(corners, earlier, later) }
  }
}

// Two edges may meet only if one follows the other round the loop.
spec fn keep_apart(corners: [Point], earlier: Int, later: Int) -> Bool {
  require 0 <= earlier < later < corners.size

  after = if later == corners.size - 1 { 0 } else { later + 1 }
  earlier + 1 == later
    or after == earlier
    or not edges_meet(corners[earlier], corners[earlier + 1], corners[later], corners[after])
}

pub fn Outline.through(take corners: List<Point>) -> Outline {
  claim succeeds == never_meets_itself(corners)
  claim if succeeds { result.corners == corners }

  for later in 0..corners.size {
    if earlier_edge_met(corners, later) is some(earlier) {
      fail Crossing { first_edge: earlier, second_edge: later }
    }
  }

  Outline { corners }
}

fn earlier_edge_met(corners: [Point], edge: Size) -> Size? {
  require edge < corners.size

  claim match result {
    some(earlier) => earlier < edge and not keep_apart(corners, earlier, edge)
    none => every earlier in 0..edge { keep_apart(corners, earlier, edge) }
  }

  is_last = edge == corners.size - 1
  (start, end) = (corners[edge], corners[if is_last { 0 } else { edge + 1 }])
  for earlier in (if is_last { 1 } else { 0 })..edge - 1 {
    if edges_meet(corners[earlier], corners[earlier + 1], start, end) { return earlier }
  }

  none
}

// Whether the edge from a to b has any point in common with the edge from c to d.
fn edges_meet(a: Point, b: Point, c: Point, d: Point) -> Bool {
  spans_overlap(a.x, b.x, c.x, d.x)
    and spans_overlap(a.y, b.y, c.y, d.y)
    and straddles(a, b, c, d)
    and straddles(c, d, a, b)
}

fn spans_overlap(a: Int, b: Int, c: Int, d: Int) -> Bool {
  min(a, b) <= max(c, d) and min(c, d) <= max(a, b)
}

// Whether c and d are on opposite sides of the line through a and b, or one of them is on it.
fn straddles(a: Point, b: Point, c: Point, d: Point) -> Bool {
  (first, second) = (side(a, b, c), side(a, b, d))
  min(first, second) <= 0 <= max(first, second)
}

fn side(from: Point, to: Point, point: Point) -> Int {
  (to.x - from.x) * (point.y - from.y) - (to.y - from.y) * (point.x - from.x)
}

// The test above misses nothing. If the point that's s/n of the way along one edge is also t/n of
// the way along the other, then they're found to meet.
pub proof fn shared_point_is_found(a: Point, b: Point, c: Point, d: Point, s: Int, t: Int, n: Int) {
  require n > 0, 0 <= s <= n, 0 <= t <= n
  require (n - s) * a.x + s * b.x == (n - t) * c.x + t * d.x
  require (n - s) * a.y + s * b.y == (n - t) * c.y + t * d.y
  claim edges_meet(a, b, c, d)

  shared_point_straddles(a, b, c, d, s, t, n)
  shared_point_straddles(c, d, a, b, t, s, n)
}

proof fn shared_point_straddles(a: Point, b: Point, c: Point, d: Point, s: Int, t: Int, n: Int) {
  require n > 0, 0 <= t <= n
  require (n - s) * a.x + s * b.x == (n - t) * c.x + t * d.x
  require (n - s) * a.y + s * b.y == (n - t) * c.y + t * d.y
  claim straddles(a, b, c, d)

  // The shared point is on the line through a and b, and its side is a blend of c's and d's.
  prove (n - t) * side(a, b, c) + t * side(a, b, d) == 0

  blend_of_zero(side(a, b, c), side(a, b, d), t, n)
}

proof fn blend_of_zero(first: Int, second: Int, t: Int, n: Int) {
  require n > 0, 0 <= t <= n, (n - t) * first + t * second == 0
  claim min(first, second) <= 0 <= max(first, second)
}
