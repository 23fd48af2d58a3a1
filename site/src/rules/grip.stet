// What a press takes hold of, and what dragging that does to the plan.
import ./angle
import ./plan { Plan, Spot }
import ./rim { room_half_height, room_half_width }
import ./setting { Setting }
import ./shape { Handle, handle_count }
import ./vector { Vector }

// How far above or below level a slide along the stadium may end.
const wobble = 10

pub type Grip = handle(Handle) | salt | aim

// A press takes the nearest loose piece within `slack` of it. Anywhere else on the table, it aims.
pub fn Grip.at(laid: Setting, point: Vector, slack: F64, is_loose: fn(Grip) -> Bool) -> Grip? {
  var nearest: Grip? = none, distance = slack
  for piece in List.filled_by(handle_count, i => Grip.handle(i)) + [Grip.salt] {
    if is_loose(piece) and piece.position(laid).distance_to(point) <= distance {
      nearest = piece
      distance = piece.position(laid).distance_to(point)
    }
  }

  if nearest is none and is_loose(:aim) and laid.rim.surrounds(point, 0.0) {
    Grip.aim
  } else {
    nearest
  }
}

pub fn Grip.position(self, laid: Setting) -> Vector {
  if self is :handle(handle) { laid.knots[handle].at } else { laid.salt }
}

// The plan after a drag from one point to another, which began with the table laid as `before`.
// A short side of a stadium has no room for even a slight step. So if a slide that's nearly level
// would be refused, it's taken as level.
pub fn Grip.dragged(self, before: Setting, from: Vector, to: Vector, is_mirrored: Bool) -> Plan {
  // A table that can be built is never swapped for another, and nor is any shape but a stadium.
  spec asked = @moved(before, from, to, is_mirrored)
  claim if can_build(asked) or asked.shape != :stadium { result == asked }
  claim result == asked or can_build(result)

  exact = @moved(before, from, to, is_mirrored)
  :handle(handle) = self else return exact
  if exact.shape != :stadium or can_build(exact) { return exact }

  // Earlier slides may have left other handles a little off level too.
  level = exact.pulled(handle, Vector { y: -F64(exact.pulls[handle].y) }, is_mirrored)
  for plan in [level, without_wobbles(level)] {
    // A handle that was grasped off center isn't quite under the pointer, so either will do.
    landing = plan.knots()[handle].at.y
    is_near =
      [to.y, exact.knots()[handle].at.y].any(y => (y - landing).abs().round() <= F64(wobble))
    if is_near and can_build(plan) { return plan }
  }

  exact
}

fn without_wobbles(take plan: Plan) -> Plan {
  for edit pull in plan.pulls {
    if pull.y.abs() <= wobble { pull.y = 0 }
  }

  plan
}

fn can_build(plan: Plan) -> Bool {
  _ = Setting.of(plan) catch _ { return false }
  true
}

// The plan after a move that's followed exactly, as one by the arrow keys is.
pub fn Grip.moved(self, before: Setting, from: Vector, to: Vector, is_mirrored: Bool) -> Plan {
  start = @position(before)
  match self {
    :aim => aimed_at(before, to)
    _ if from == to => before.plan
    :handle(handle) =>
      before.plan.pulled(handle, within_room(start + to - from) - start, is_mirrored)
    :salt => Plan { ..before.plan, salt: Spot.near(before.rim.free_spot_near(start + to - from)) }
  }
}

fn aimed_at(laid: Setting, target: Vector) -> Plan {
  if target == laid.salt { return laid.plan }
  tenth = angle.degree / 10
  Plan { ..laid.plan, aim: (angle.of(target - laid.salt) + tenth / 2) / tenth % 3600 }
}

// A handle stops a little short of the walls, since the rim beside it may bulge farther.
pub fn within_room(point: Vector) -> Vector {
  (x, y) = (room_half_width - 5.0, room_half_height - 5.0)
  Vector { x: point.x.clamp(-x, x), y: point.y.clamp(-y, y) }
}
