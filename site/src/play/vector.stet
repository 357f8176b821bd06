// A position or a velocity, in columns, with y pointing up.
pub data Vector { x: F64 = 0.0, y: F64 = 0.0 }
pub Vector is vector

pub fn Vector.new(x: F64, y: F64) -> Vector { Vector { x, y } }

pub fn Vector.length(self) -> F64 { @x.hypot(@y) }

pub fn Vector.dot(self, other: Vector) -> F64 { @x * other.x + @y * other.y }

// A quarter turn to the left.
pub fn Vector.across(self) -> Vector { Vector(-@y, @x) }

pub fn Vector.turned(self, angle: F64) -> Vector { self * angle.cos() + @across() * angle.sin() }
