import json { Json }

// A place or a movement on the ground, in centimeters, with y pointing down the screen.
pub data Vector { x: F64 = 0.0, y: F64 = 0.0 }
pub Vector is vector
pub Vector is Json

pub fn Vector.new(x: F64, y: F64) -> Vector { Vector { x, y } }

// A vector of length 1, at this many radians clockwise from the right.
pub fn Vector.at_angle(angle: F64) -> Vector { Vector(angle.cos(), angle.sin()) }

pub fn Vector.dot(self, other: Vector) -> F64 { @x * other.x + @y * other.y }
pub fn Vector.cross(self, other: Vector) -> F64 { @x * other.y - @y * other.x }
pub fn Vector.length(self) -> F64 { @dot(self).sqrt() }
pub fn Vector.angle(self) -> F64 { @y.atan2(@x) }
pub fn Vector.distance_to(self, other: Vector) -> F64 { (other - self).length() }

// The same direction, or nothing at all if the vector isn't longer than `amount`.
pub fn Vector.shortened_by(self, amount: F64) -> Vector {
  if @length() <= amount { Vector {} } else { self * (1.0 - amount / @length()) }
}

pub fn Vector.turned(self, angle: F64) -> Vector {
  (cosine, sine) = (angle.cos(), angle.sin())
  Vector(@x * cosine - @y * sine, @x * sine + @y * cosine)
}
