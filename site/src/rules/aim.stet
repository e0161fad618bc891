// What the player chooses for a throw. Both parts are whole numbers, so that the figures on the
// screen are all there is to a throw, and the same figures always give the same flight.
import json { Json }
import ./vector { Vector }

pub const widest_angle = 90
pub const lowest_speed = 10
pub const highest_speed = 160

// Degrees from straight up, and positive to the right.
pub type Angle = Int where -widest_angle <= it <= widest_angle

// Tenths of a meter a second.
pub type Speed = Int where lowest_speed <= it <= highest_speed

pub data Aim { angle: Angle, speed: Speed }
pub Aim is Json

pub fn Aim.meters_a_second(self) -> F64 { F64(@speed) / 10.0 }

// The parcel's velocity relative to the thrower, as it leaves their hands.
pub fn Aim.velocity(self) -> Vector {
  Vector { y: -@meters_a_second() }.turned(-F64(@angle).to_radians())
}

// Changes the aim by some steps, and stops at the limits.
pub fn Aim.nudged(self, degrees: Int, tenths: Int) -> Aim {
  Aim {
    angle: (@angle + degrees).clamp(-widest_angle, widest_angle),
    speed: (@speed + tenths).clamp(lowest_speed, highest_speed),
  }
}

// The allowed aim that's nearest to a velocity. One that points downward is leveled.
pub fn Aim.toward(velocity: Vector) -> Aim {
  degrees = velocity.x.atan2(-velocity.y).to_degrees()
  Aim {
    angle: degrees.round().to_int_clamped(-widest_angle, widest_angle),
    speed: (velocity.length() * 10.0).round().to_int_clamped(lowest_speed, highest_speed),
  }
}

test "an aim can be read back from its velocity" (aim: Aim) {
  expect Aim.toward(aim.velocity()) == aim
}

expect Aim.toward(Vector { x: -30.0, y: 5.0 }) == Aim { angle: -90, speed: 160 }
