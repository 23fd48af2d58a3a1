// Angles are whole numbers, so that the law of reflection holds exactly and not just nearly.
import math { tau }
import ./vector { Vector }

pub const degree = 1_000_000
pub const full_turn = 360 * degree

// A direction, in millionths of a degree clockwise from straight up the screen.
pub type Angle = Int where 0 <= it < full_turn

pub fn of(direction: Vector) -> Angle {
  turns = direction.x.atan2(-direction.y) / tau
  (turns * F64(full_turn)).round().to_int_clamped(-full_turn, full_turn).floor_mod(full_turn)
}

// A step of length one in that direction.
pub fn step(direction: Angle) -> Vector {
  radians = F64(direction) / F64(full_turn) * tau
  Vector { x: radians.sin(), y: -radians.cos() }
}

// How far you have to turn clockwise to get from one direction to another.
pub spec fn turn(from: Angle, to: Angle) -> Int {
  if to >= from { to - from } else { to + full_turn - from }
}

// The direction in which the salt leaves a rim that runs along `rim`.
pub fn rebound(arriving: Angle, rim: Angle) -> Angle {
  claim turn(rim, result) == turn(arriving, rim)

  // The rim runs clockwise, with the table on its right. Salt that's heading out over it is always
  // sent back in.
  claim if turn(rim, arriving) > 180 * degree { 0 < turn(rim, result) < 180 * degree }

  (2 * rim - arriving).floor_mod(full_turn)
}
