// A position or a velocity in the plane of the wheel. The axle is the origin, and y points down, as
// it does on a canvas.
pub data Vector { x: F64 = 0.0, y: F64 = 0.0 }
pub Vector is vector

pub fn Vector.inner(self, other: Vector) -> F64 { @x * other.x + @y * other.y }
pub fn Vector.length(self) -> F64 { @inner(self).sqrt() }
pub fn Vector.distance_to(self, other: Vector) -> F64 { (self - other).length() }

// Turns counterclockwise on the screen, which is the way that the station spins.
pub fn Vector.turned(self, radians: F64) -> Vector {
  (sine, cosine) = (radians.sin(), radians.cos())
  Vector { x: @x * cosine + @y * sine, y: @y * cosine - @x * sine }
}
