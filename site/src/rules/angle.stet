// Angles are whole numbers, so that the law of reflection holds exactly and not just nearly.
import math { tau }
import ./vector { Vector }

pub const degree = 1_000_000
pub const full_turn = 360 * degree
const half_turn = 180 * degree

// Salt that left the rim at less than this might be on either side of it, for all that floats can
// tell. It could then hit the same point again and again, or slip out through the wood.
const shallowest = degree / 10_000

// A direction, in millionths of a degree clockwise from straight up the screen.
pub type Angle = Int where 0 <= it < full_turn

pub fn of(direction: Vector) -> Angle {
  turns = direction.x.atan2(-direction.y) / tau
  (turns * F64(full_turn)).round().to_int_clamped(-full_turn, full_turn).floor_mod(full_turn)
}

// A step of length one in that direction.
pub fn step(direction: Angle) -> Vector {
  radians = F64(direction) / F64(full_turn) * tau
  Vector { x: radians.sin(), y: -radians.cos() }
}

// How far you have to turn clockwise to get from one direction to another.
pub spec fn turn(from: Angle, to: Angle) -> Int {
  if to >= from { to - from } else { to + full_turn - from }
}

// The rim runs clockwise, with the table on its right.
pub spec fn heads_out(heading: Angle, rim: Angle) -> Bool {
  shallowest <= turn(heading, rim) <= half_turn - shallowest
}

pub spec fn heads_in(heading: Angle, rim: Angle) -> Bool {
  shallowest <= turn(rim, heading) <= half_turn - shallowest
}

// The rim's direction where the salt runs into it. That's its tangent, unless the two are so nearly
// parallel that it has to be tilted to the shallowest angle.
pub fn rim_as_met(arriving: Angle, tangent: Angle) -> Angle {
  claim heads_out(arriving, result)
  claim if heads_out(arriving, tangent) { result == tangent }
  claim if turn(arriving, tangent) <= half_turn {
    min(turn(tangent, result), turn(result, tangent)) <= degree / 10_000
  }

  // Rounding can put the tangent just past parallel, so this counts from -90° to 270°.
  across = (tangent - arriving + half_turn / 2).floor_mod(full_turn) - half_turn / 2
  (arriving + across.clamp(shallowest, half_turn - shallowest)).floor_mod(full_turn)
}

// The direction in which the salt leaves a rim that runs along `rim`.
pub fn rebound(arriving: Angle, rim: Angle) -> Angle {
  claim turn(rim, result) == turn(arriving, rim)

  // Salt that's heading out over the rim is always sent back in.
  claim if heads_out(arriving, rim) { heads_in(result, rim) }
  claim if turn(rim, arriving) > 180 * degree { 0 < turn(rim, result) < 180 * degree }

  (2 * rim - arriving).floor_mod(full_turn)
}
