// A position or a velocity on the wall, with y pointing down.
pub data Vector { x: F64 = 0.0, y: F64 = 0.0 }
pub Vector is vector

pub fn Vector.dot(self, other: Vector) -> F64 { @x * other.x + @y * other.y }
pub fn Vector.length(self) -> F64 { @dot(self).sqrt() }
pub fn Vector.distance_to(self, other: Vector) -> F64 { (self - other).length() }
pub fn Vector.lowered(self, drop: F64) -> Vector { Vector { x: @x, y: @y + drop } }

// The point that's `share` of the way from here to `other`.
pub fn Vector.toward(self, other: Vector, share: F64) -> Vector { self + (other - self) * share }

// The nearest point on the straight line from `start` to `end`.
pub fn Vector.nearest_between(self, start: Vector, end: Vector) -> Vector {
  along = end - start
  start.toward(end, ((self - start).dot(along) / along.dot(along)).clamp(0.0, 1.0))
}
