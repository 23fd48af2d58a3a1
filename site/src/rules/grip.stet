// What a press takes hold of, and what dragging that does to the plan.
import ./angle
import ./plan { Plan, Spot }
import ./rim { room_half_height, room_half_width }
import ./setting { Setting }
import ./shape { Handle, handle_count }
import ./vector { Vector }

pub type Grip = handle(Handle) | salt | aim

// A press takes the nearest loose piece within `slack` of it. Anywhere else on the table, it aims.
pub fn Grip.at(laid: Setting, point: Vector, slack: F64, is_loose: fn(Grip) -> Bool) -> Grip? {
  var nearest: Grip? = none, distance = slack
  for piece in List.filled_by(handle_count, i => Grip.handle(i)) + [Grip.salt] {
    if is_loose(piece) and piece.position(laid).distance_to(point) <= distance {
      nearest = piece
      distance = piece.position(laid).distance_to(point)
    }
  }

  if nearest is none and is_loose(:aim) and laid.rim.surrounds(point, 0.0) {
    Grip.aim
  } else {
    nearest
  }
}

pub fn Grip.position(self, laid: Setting) -> Vector {
  if self is :handle(handle) { laid.knots[handle].at } else { laid.salt }
}

// The plan after a drag from one point to another, which began with the table laid as `before`.
pub fn Grip.dragged(self, before: Setting, from: Vector, to: Vector, is_mirrored: Bool) -> Plan {
  start = @position(before)
  match self {
    :aim => aimed_at(before, to)
    _ if from == to => before.plan
    :handle(handle) =>
      before.plan.pulled(handle, within_room(start + to - from) - start, is_mirrored)
    :salt => Plan { ..before.plan, salt: Spot.near(before.rim.free_spot_near(start + to - from)) }
  }
}

fn aimed_at(laid: Setting, target: Vector) -> Plan {
  if target == laid.salt { return laid.plan }
  tenth = angle.degree / 10
  Plan { ..laid.plan, aim: (angle.of(target - laid.salt) + tenth / 2) / tenth % 3600 }
}

// A handle stops a little short of the walls, since the rim beside it may bulge farther.
fn within_room(point: Vector) -> Vector {
  (x, y) = (room_half_width - 5.0, room_half_height - 5.0)
  Vector { x: point.x.clamp(-x, x), y: point.y.clamp(-y, y) }
}
