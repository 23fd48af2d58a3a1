// A position or a movement in the room. The origin is in the middle, and y points down the screen.
pub data Vector { x: F64 = 0.0, y: F64 = 0.0 }
pub Vector is vector

pub fn Vector.dot(self, other: Vector) -> F64 { @x * other.x + @y * other.y }

// This is positive if `other` points to the right of this vector, as seen on the screen.
pub fn Vector.cross(self, other: Vector) -> F64 { @x * other.y - @y * other.x }

pub fn Vector.length(self) -> F64 { @dot(self).sqrt() }
pub fn Vector.distance_to(self, other: Vector) -> F64 { (other - self).length() }
pub fn Vector.turned_right(self) -> Vector { Vector { x: -@y, y: @x } }

// A vector of zero has no direction, and stays zero.
pub fn Vector.with_length(self, length: F64) -> Vector {
  if @length() == 0.0 { self } else { self * (length / @length()) }
}

// The point that's a given fraction of the way from here to `other`.
pub fn Vector.toward(self, other: Vector, fraction: F64) -> Vector {
  self + (other - self) * fraction
}

// The point between `from` and `to` that's nearest to this one.
pub fn Vector.nearest_between(self, from: Vector, to: Vector) -> Vector {
  span = to - from
  if span.dot(span) == 0.0 { return from }
  from.toward(to, ((self - from).dot(span) / span.dot(span)).clamp(0.0, 1.0))
}

expect Vector { x: 3.0, y: 9.0 }.nearest_between(Vector {}, Vector { x: 4.0 }) == Vector { x: 3.0 }
expect Vector { x: 7.0, y: 9.0 }.nearest_between(Vector {}, Vector { x: 4.0 }) == Vector { x: 4.0 }
