// A point or a direction, in meters from the middle of the deck. As on a canvas, y grows downward.
pub data Vector { x: F64, y: F64 }

pub const origin = Vector(0.0, 0.0)

pub fn Vector.new(x: F64, y: F64) -> Vector { Vector { x, y } }

// The unit vector that points this many degrees clockwise from straight up.
pub fn Vector.toward(degrees: F64) -> Vector {
  Vector(degrees.to_radians().sin(), -degrees.to_radians().cos())
}

pub fn Vector.plus(self, other: Vector) -> Vector { Vector(@x + other.x, @y + other.y) }

pub fn Vector.minus(self, other: Vector) -> Vector { Vector(@x - other.x, @y - other.y) }

pub fn Vector.times(self, factor: F64) -> Vector { Vector(@x * factor, @y * factor) }

pub fn Vector.dot(self, other: Vector) -> F64 { @x * other.x + @y * other.y }

pub fn Vector.length(self) -> F64 { @dot(self).sqrt() }

// This vector after a quarter turn clockwise.
pub fn Vector.across(self) -> Vector { Vector(-@y, @x) }
