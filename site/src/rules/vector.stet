// A position or a velocity in the plane of the wheel. The axle is the origin, and y points down, as
// it does on a canvas.
pub data Vector { x: F64 = 0.0, y: F64 = 0.0 }
pub Vector is vector

pub fn Vector.inner(self, other: Vector) -> F64 { @x * other.x + @y * other.y }
pub fn Vector.length(self) -> F64 { @inner(self).sqrt() }
pub fn Vector.distance_to(self, other: Vector) -> F64 { (self - other).length() }

pub fn Vector.distance_to_segment(self, from: Vector, to: Vector) -> F64 {
  span = to - from
  share = if span == Vector {} { 0.0 } else { (self - from).inner(span) / span.inner(span) }
  @distance_to(from + span * share.clamp(0.0, 1.0))
}

// Turns counterclockwise on the screen, which is the way that the station spins.
pub fn Vector.turned(self, radians: F64) -> Vector {
  (sine, cosine) = (radians.sin(), radians.cos())
  Vector { x: @x * cosine + @y * sine, y: @y * cosine - @x * sine }
}
