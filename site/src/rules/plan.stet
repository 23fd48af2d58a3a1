// Everything that the host chooses. A plan is plain whole numbers, so it can be saved and shared.
// It may describe a table that can't be built, which `Setting.of` decides.
import json { Json }
import ./shape { Handle, Knot, Shape, handle_count }
import ./vector { Vector }

const farthest = 2000

pub type Coordinate = Int where -farthest <= it <= farthest
pub type GuestCount = Int where 2 <= it <= 12
pub type ArmLength = Int where 40 <= it <= 140
pub type BounceCount = Int where 12 <= it <= 96

// In tenths of a degree, clockwise from straight up.
pub type Aim = Int where 0 <= it < 3600

pub data Spot { x: Coordinate = 0, y: Coordinate = 0 }
pub Spot is Json

pub data Plan {
  shape: Shape,
  pulls: [Spot; handle_count] = [Spot {}; handle_count],
  salt: Spot,
  aim: Aim,
  guests: GuestCount,
  reach: ArmLength,
  bounces: BounceCount,
}

pub Plan is Json

pub fn Spot.near(point: Vector) -> Spot {
  Spot {
    x: point.x.round().to_int_clamped(-farthest, farthest),
    y: point.y.round().to_int_clamped(-farthest, farthest),
  }
}

pub fn Spot.vector(self) -> Vector { Vector { x: F64(@x), y: F64(@y) } }

pub fn Plan.knots(self) -> List<Knot> { shape.knots(@shape, @pulls.map(pull => pull.vector())) }

pub fn Plan.reshaped(self, shape: Shape) -> Plan {
  Plan { ..self, shape, pulls: [Spot {}; handle_count] }
}

pub fn Plan.turned(self, tenths: Int) -> Plan {
  Plan { ..self, aim: (@aim + tenths).floor_mod(3600) }
}

// A mirrored pull moves the opposite handle the opposite way, which keeps an ellipse an ellipse.
// For a small handle it moves the other two small ones as well, which squares off the table's
// corners.
pub fn Plan.pulled(self, handle: Handle, by: Vector, is_mirrored: Bool) -> Plan {
  var plan = self
  plan.pull(handle, by)
  if not is_mirrored { return plan }

  plan.pull((handle + 4) % handle_count, by * -1.0)
  if not shape.is_large(handle) {
    plan.pull((8 - handle) % handle_count, Vector { x: -by.x, y: by.y })
    plan.pull((12 - handle) % handle_count, Vector { x: by.x, y: -by.y })
  }

  plan
}

fn Plan.pull(edit self, handle: Handle, by: Vector) {
  @pulls[handle] = Spot.near(@pulls[handle].vector() + Spot.near(by).vector())
}
