// A table's rim. The only way to get one is `Rim.along`, which refuses shapes that couldn't be
// built.
import ./angle { Angle }
import ./curve { Curve }
import ./outline { Outline, Point }
import ./vector { Vector }

pub const thickness = 18.0
pub const room_half_width = 440.0
pub const room_half_height = 320.0

const marks_per_curve = 24
const tightest_radius = 20.0

// How far from the rim the salt is set down. No bend is tighter than this, so there's room beside
// the rim unless another part is in the way.
pub const salt_margin = tightest_radius * 0.8

// A point on the rim, and a step of length one along it, clockwise.
pub data Place { at: Vector, along: Vector }

pub fn Place.inward(self) -> Vector { @along.turned_right() }

// Where a straight run meets the rim, and the direction in which the rim runs there.
pub data Hit { at: Vector, rim: Angle }

// The last of these is only a fault at a dinner where the salt may not be moved.
pub type Fault = crosses_itself | kinked | pinched | inside_out | too_large | pushes_salt
pub data Refusal { fault: Fault, at: Vector }

// The marks are closely spaced points on the curves, for the jobs that don't need a curve's
// formula. distances[i] is how far round the rim mark i is, and the last distance is the rim's
// length.
pub type Rim { pub readonly curves: List<Curve>, marks: List<Vector>, distances: List<F64> }
  claim outline.never_meets_itself(@marks.map(Point.near))
  claim @marks.size == @curves.size * marks_per_curve
  claim every i, mark in @marks { identical(mark, place_on(@curves, F64(i)).at) }
  claim has_room_for_salt(@curves, @marks)

spec fn has_room_for_salt(curves: [Curve], marks: [Vector]) -> Bool {
  not curves.is_empty()
    and any i in 0..marks.size { is_inside(marks, spot_beside(curves, i), salt_margin) }
}

pub fn Rim.along(take curves: List<Curve>) -> Rim {
  require not curves.is_empty()
  claim if succeeds { identical(result.curves, curves) }

  marks = List.filled_by(curves.size * marks_per_curve, i => place_on(curves, F64(i)).at)
  distances = distances_round(marks)
  refuse_crossing(marks)
  refuse_kink(marks)
  refuse_hidden_loop(curves)
  refuse_pinch(marks, distances)
  refuse_inside_out(marks)
  refuse_too_large(marks)
  refuse_cramped(curves, marks)
  Rim { curves, marks, distances }
}

pub fn Rim.length(self) -> F64 { @distances[@marks.size] }

// The place that's this far clockwise from the top handle.
pub fn Rim.place_at(self, distance: F64) -> Place {
  require 0.0 <= distance < @length()

  mark = @distances.partition_point(passed => passed <= distance) - 1
  beyond = (distance - @distances[mark]) / (@distances[mark + 1] - @distances[mark])
  place_on(@curves, F64(mark) + beyond)
}

// Where something that sets off from a point on the table first meets the rim.
pub fn Rim.first_hit(self, origin: Vector, direction: Angle) -> Hit? {
  claim if result is some(hit) { angle.heads_out(direction, hit.rim) }

  heading = angle.step(direction)
  var hit: Hit? = none, nearest = F64.infinity()
  for curve in @curves {
    for t in curve.exits(origin, heading) {
      at = curve.point(t)
      ahead = (at - origin).dot(heading)

      // Rounding can put a hit that's right here a hair behind us.
      if -1e-6 < ahead < nearest {
        nearest = ahead
        hit = Hit { at, rim: angle.rim_as_met(direction, angle.of(curve.tangent(t))) }
      }
    }
  }

  hit
}

// Whether a point is on the table, and at least this far from the rim.
pub fn Rim.surrounds(self, point: Vector, margin: F64) -> Bool { is_inside(@marks, point, margin) }

// Whether a point is off the table, and about this far from the rim or more.
pub fn Rim.is_clear_of(self, point: Vector, margin: F64) -> Bool {
  @marks.all(mark => mark.distance_to(point) >= margin) and not @surrounds(point, 0.0)
}

// The wanted spot if there's room for a saltcellar there, and otherwise a nearby one where there
// is.
pub fn Rim.free_spot_near(self, wanted: Vector) -> Vector {
  claim never panics
  claim @surrounds(result, salt_margin)
  claim if @surrounds(wanted, salt_margin) { identical(result, wanted) }

  if @surrounds(wanted, salt_margin) { return wanted }

  spots = List.filled_by(@marks.size, i => spot_beside(@curves, i))
  spots
      .sorted_by(spot => spot.distance_to(wanted).ordered_bits())
      .first_where(spot => @surrounds(spot, salt_margin))
    else panic("a rim with no room for the salt is refused")
}

fn is_inside(marks: [Vector], point: Vector, margin: F64) -> Bool {
  var crossed_oddly = false
  for i, from in marks {
    to = after(marks, i)
    if point.distance_to(point.nearest_between(from, to)) < margin { return false }
    if (from.y > point.y) != (to.y > point.y)
        and from.toward(to, (point.y - from.y) / (to.y - from.y)).x > point.x {
      crossed_oddly = not crossed_oddly
    }
  }

  crossed_oddly
}

// Where the salt would stand if it were pushed up against the rim at this mark.
fn spot_beside(curves: [Curve], mark: Int) -> Vector {
  place = place_on(curves, F64(mark))
  place.at + place.inward() * (salt_margin + 1.0)
}

// The position counts marks from the start of the first curve, and may fall between two of them.
fn place_on(curves: [Curve], position: F64) -> Place {
  pieces = position / F64(marks_per_curve)
  index = pieces.floor().to_int_clamped(0, curves.size - 1)
  t = pieces - F64(index)
  Place { at: curves[index].point(t), along: curves[index].tangent(t).with_length(1.0) }
}

fn after(marks: [Vector], index: Int) -> Vector { marks[(index + 1) % marks.size] }

fn distances_round(marks: [Vector]) -> List<F64> {
  var distances: List<F64> = [0.0]
  for i, mark in marks {
    distances.push(distances[i] + mark.distance_to(after(marks, i)))
  }

  distances
}

fn refuse_crossing(marks: [Vector]) {
  claim succeeds == outline.never_meets_itself(marks.map(Point.near))

  _ = Outline.through(marks.map(Point.near)) catch crossing {
    edge = crossing.first_edge
    fail Refusal { fault: :crosses_itself, at: marks[edge].toward(after(marks, edge), 0.5) }
  }
}

fn refuse_kink(marks: [Vector]) {
  for i, mark in marks {
    bend = after(marks, i)
    (into, out_of) = (bend - mark, after(marks, i + 1) - bend)
    turn = into.cross(out_of).atan2(into.dot(out_of)).abs()
    if turn * tightest_radius >= (into.length() + out_of.length()) / 2.0 {
      fail Refusal { fault: :kinked, at: bend }
    }
  }
}

// A loop can be so small that it fits between two marks, and leaves them in a smooth row.
fn refuse_hidden_loop(curves: [Curve]) {
  for curve in curves {
    for i in 0..marks_per_curve {
      (from, to) = (F64(i) / F64(marks_per_curve), F64(i + 1) / F64(marks_per_curve))
      if not curve.runs_onward(from, to) { fail Refusal { fault: :kinked, at: curve.point(from) } }
    }
  }
}

// Two stretches of rim need room for their wood. This also refuses curves that overlap so slightly
// that the lines between their marks don't.
fn refuse_pinch(marks: [Vector], distances: [F64]) {
  needed = 2.0 * thickness
  for later, mark in marks {
    for earlier in 0..later {
      gap = mark - marks[earlier]
      if gap.dot(gap) >= needed * needed { continue }

      one_way = distances[later] - distances[earlier]
      if min(one_way, distances[marks.size] - one_way) > 2.0 * needed {
        fail Refusal { fault: :pinched, at: mark.toward(marks[earlier], 0.5) }
      }
    }
  }
}

fn refuse_inside_out(marks: [Vector]) {
  var twice_area = 0.0
  for i, mark in marks { twice_area += mark.cross(after(marks, i)) }
  if twice_area <= 0.0 { fail Refusal { fault: :inside_out, at: marks[0] } }
}

fn refuse_too_large(marks: [Vector]) {
  for mark in marks {
    if mark.x.abs() > room_half_width or mark.y.abs() > room_half_height {
      fail Refusal { fault: :too_large, at: mark }
    }
  }
}

// No table is known that passes the other checks and fails this one. It's here so that setting the
// salt down doesn't depend on that.
fn refuse_cramped(curves: [Curve], marks: [Vector]) {
  require not curves.is_empty()
  claim succeeds == has_room_for_salt(curves, marks)

  for i in 0..marks.size {
    if is_inside(marks, spot_beside(curves, i), salt_margin) { return }
  }

  fail Refusal { fault: :pinched, at: curves[0].start }
}
