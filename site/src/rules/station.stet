// The wheel's size and spin. Lengths are in meters, and times are in seconds.
import ./vector { Vector }

pub const floor_radius = 14.0
pub const hub_radius = 1.8

// In radians a second. A turn takes about ten and a half seconds.
pub const spin = 0.6

// A place in the station, as the residents see it. The bearing is in degrees along the floor from
// the thrower, and is positive to the right, with the spin. The height is above the floor.
pub fn spot(bearing: F64, height: F64) -> Vector {
  Vector { y: floor_radius - height }.turned(bearing.to_radians())
}

// The velocity of a point that goes round the axle at `rate` radians a second.
pub fn circling_velocity(position: Vector, rate: F64) -> Vector {
  Vector { x: position.y, y: -position.x } * rate
}
