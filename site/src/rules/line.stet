// Where a parcel goes. Nothing pulls on it once it's thrown, so its path is a straight line in
// space. The curve that the residents see is that same line, with the station's turn taken out.
import ./aim { Aim }
import ./station { circling_velocity, spin }
import ./vector { Vector }

pub type Viewpoint = inside | outside

// The two viewpoints agree at the moment of the throw, which is when these are measured.
pub data Line { start: Vector, velocity: Vector }

// The parcel keeps the speed that the floor was already giving it, and the throw adds to that.
pub fn Line.thrown(hands: Vector, aim: Aim) -> Line {
  Line { start: hands, velocity: circling_velocity(hands, spin) + aim.velocity() }
}

pub fn Line.position(self, viewpoint: Viewpoint, seconds: F64) -> Vector {
  in_space = @start + @velocity * seconds
  match viewpoint {
    :outside => in_space
    :inside => in_space.turned(-spin * seconds)
  }
}

// How far the station seems to have turned since the throw, in radians.
pub fn Viewpoint.station_turn(self, seconds: F64) -> F64 {
  match self {
    :outside => spin * seconds
    :inside => 0.0
  }
}
