// The shapes that a table starts from, and how pulling its handles bends them.
import json { Json }
import math { tau }
import ./curve { Curve }
import ./vector { Vector }

pub const handle_count = 8

// Handles are numbered clockwise from the top. The even ones are large, and stretch the whole
// table. The odd ones are small, and only bend the rim between their neighbors.
pub type Handle = Int where 0 <= it < handle_count

pub fn is_large(handle: Handle) -> Bool { handle % 2 == 0 }

pub table Shape | label: Str {
  round         | "Round"
  ellipse       | "Ellipse"
  egg           | "Egg"
  stadium       | "Stadium"
  cushion       | "Cushion"
  peanut        | "Peanut"
}

pub Shape is Json

// The rim passes through a knot in the direction of its arm, from both sides, so it has no corner.
// The weight is that of the curve from this knot to the next.
pub data Knot { at: Vector, arm: Vector, weight: F64 = 1.0 }

// These make a curve follow an arc of a circle of radius 1 exactly.
fn arc_arm(sweep: F64) -> F64 { 2.0 * (sweep / 2.0).sin() / (3.0 * arc_weight(sweep)) }
fn arc_weight(sweep: F64) -> F64 { (1.0 + 2.0 * (sweep / 2.0).cos()) / 3.0 }

const eighth_arm = arc_arm(tau / 8.0)
const quarter_arm = arc_arm(tau / 4.0)

// As a share of the distance between a knot's neighbors. A circle's arms are about three times
// this.
const shortest_arm = 0.06

// The knots of a shape whose handles have each been pulled by so much.
pub fn knots(shape: Shape, pulls: [Vector]) -> List<Knot> {
  require pulls.size == handle_count

  var bent = shape.unbent()
  for handle in 0..handle_count {
    if is_large(handle) {
      stretch(edit bent, handle, pulls[handle])
    } else {
      bulge(edit bent, handle, pulls[handle])
    }
  }

  bent
}

pub fn curves_through(ring: [Knot]) -> List<Curve> {
  // The rim is closed, and passes through every knot in turn.
  claim result.size == ring.size
  claim every i, curve in result {
    identical(curve.start, ring[i].at) and identical(curve.end, result[(i + 1) % ring.size].start)
  }

  List.filled_by(ring.size, i => {
    next = (i + 1) % ring.size
    (from, to) = (ring[i], ring[next])
    (leaving, arriving) = (onward_arm(ring, i), onward_arm(ring, next))
    fit = share_that_fits(leaving, arriving, to.at - from.at)
    Curve {
      start: from.at,
      start_control: from.at + leaving * fit,
      end_control: to.at - arriving * fit,
      end: to.at,
      weight: from.weight,
    }
  })
}

// Pushing a knot's neighbors together can shrink its arm to nothing, and then turn it backward. So
// an arm always goes some of the way from one neighbor to the other.
fn onward_arm(ring: [Knot], index: Int) -> Vector {
  arm = ring[index].arm
  span = ring[(index + 1) % ring.size].at - ring[(index + ring.size - 1) % ring.size].at
  lacking = shortest_arm * span.length() - arm.dot(span.with_length(1.0))
  if lacking > 0.0 { arm + span.with_length(lacking) } else { arm }
}

// Arms that reach too far past each other fold a curve back on itself, which can't be seen if it's
// straight. If they go a and b along the chord, that happens at an overlap of sqrt(a * b), so
// they're shortened to overlap by no more than half of that.
fn share_that_fits(leaving: Vector, arriving: Vector, chord: Vector) -> F64 {
  (a, b) = (leaving.dot(chord.with_length(1.0)), arriving.dot(chord.with_length(1.0)))
  if a <= 0.0 or b <= 0.0 { return 1.0 }
  min(chord.length() / (a + b - (a * b).sqrt() / 2.0), 1.0)
}

// Every knot follows the pull by cos(a) * (1 + cos(a)) / 2, where a is its angle from the handle.
// That leaves the other large handles where they are, and makes an egg out of a circle. Equal and
// opposite pulls add up to cos(a), which makes an ellipse.
fn stretch(edit ring: List<Knot>, handle: Handle, pull: Vector) {
  for i, edit knot in ring {
    apart = F64(i - handle) * tau / F64(handle_count)
    knot.at += pull * (apart.cos() * (1.0 + apart.cos()) / 2.0)
    knot.arm += pull * (-apart.sin() * (0.5 + apart.cos()) * eighth_arm)
  }
}

// The neighbors stay where they are, and lean toward the pull.
fn bulge(edit ring: List<Knot>, handle: Handle, pull: Vector) {
  lean = pull * (eighth_arm / 2.0.sqrt())
  ring[handle].at += pull
  ring[(handle + handle_count - 1) % handle_count].arm += lean
  ring[(handle + 1) % handle_count].arm -= lean
}

fn Shape.unbent(self) -> List<Knot> {
  match self {
    :round => ellipse(290.0, 290.0)
    :ellipse => ellipse(400.0, 260.0)
    :egg => egg()
    :stadium => stadium(straight: 170.0, radius: 230.0)
    :cushion => mirrored(
      top: knot(0.0, -280.0, 120.0, 0.0),
      shoulder: knot(275.0, -228.0, 46.0, 38.0),
      side: knot(335.0, 0.0, 0.0, 100.0),
    )
    :peanut => mirrored(
      top: knot(0.0, -150.0, 85.0, 0.0),
      shoulder: knot(215.0, -225.0, 108.0, 0.0),
      side: knot(410.0, 0.0, 0.0, 124.0),
    )
  }
}

fn ellipse(half_width: F64, half_height: F64) -> List<Knot> {
  List.filled_by(handle_count, i => {
    around = F64(i) * tau / F64(handle_count)
    Knot {
      at: Vector { x: half_width * around.sin(), y: -half_height * around.cos() },
      arm: Vector { x: half_width * around.cos(), y: half_height * around.sin() } * eighth_arm,
      weight: arc_weight(tau / 8.0),
    }
  })
}

fn egg() -> List<Knot> {
  var ring = ellipse(300.0, 265.0)
  stretch(edit ring, 2, Vector { x: 130.0 })
  for edit each in ring { each.at.x -= 65.0 }
  ring
}

fn stadium(straight: F64, radius: F64) -> List<Knot> {
  mirrored(
    top: knot(0.0, -radius, straight / 4.0, 0.0),
    shoulder: Knot {
      ..knot(straight, -radius, radius * quarter_arm, 0.0),
      weight: arc_weight(tau / 4.0),
    },
    side: knot(straight + radius, 0.0, 0.0, radius * quarter_arm),
  )
}

// A whole ring, from the three knots of its upper right quarter.
fn mirrored(top: Knot, shoulder: Knot, side: Knot) -> List<Knot> {
  lower_shoulder = knot(shoulder.at.x, -shoulder.at.y, -shoulder.arm.x, shoulder.arm.y)
  var half: List<Knot> = [
    top,
    shoulder,
    Knot { ..side, weight: shoulder.weight },
    Knot { ..lower_shoulder, weight: top.weight },
  ]
  half + half.map(each => Knot { ..each, at: each.at * -1.0, arm: each.arm * -1.0 })
}

fn knot(x: F64, y: F64, arm_x: F64, arm_y: F64) -> Knot {
  Knot { at: Vector { x, y }, arm: Vector { x: arm_x, y: arm_y } }
}
