// Geometry in the plane of the picture, where y points down.
import vectors

pub type Point = vectors.Vec2<F64>

pub const origin = point(0.0, 0.0)

pub fn point(x: F64, y: F64) -> Point { vectors.vec2(x, y) }

// The vector of length one at this angle, which is in radians clockwise from the right.
pub fn heading(angle: F64) -> Point { point(angle.cos(), angle.sin()) }

pub fn angle_of(vector: Point) -> F64 { vector.y.atan2(vector.x) }

// The vector of length one that points the same way. One with no length counts as pointing right.
pub fn direction(vector: Point) -> Point {
  length = vector.length()
  if length > 1e-9 { vector / length } else { point(1.0, 0.0) }
}

// Shortens a vector that's too long. One that isn't made of finite numbers becomes zero.
pub fn limited(vector: Point, longest: F64) -> Point {
  length = vector.length()
  if not length.is_finite() { return origin }
  if length > longest { vector * (longest / length) } else { vector }
}

expect limited(point(30.0, -40.0), 25.0) == point(15.0, -20.0)
expect limited(point(3.0, 4.0), 25.0) == point(3.0, 4.0)
expect limited(point(F64.nan(), 4.0), 25.0) == origin
expect direction(origin) == point(1.0, 0.0)
