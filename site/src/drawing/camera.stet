// Where things go in one view's picture. The picture is a square with the axle in the middle.
import ../rules/line { Viewpoint }
import ../rules/station { spin }
import ../rules/vector { Vector }

// How many meters a picture is across.
pub const picture_size = 34.0

// The place at a point of a picture. Both figures run from 0 to 1 across it.
pub fn place_at(across: F64, down: F64) -> Vector {
  Vector { x: across - 0.5, y: down - 0.5 } * picture_size
}

// `phase` is how far the station had turned when the parcel was thrown, in radians, and `seconds`
// is the time since then.
pub data Camera { viewpoint: Viewpoint, phase: F64, seconds: F64 }

// Places a position that the rules gave for this viewpoint.
pub fn Camera.place(self, position: Vector) -> Vector { position.turned(@turn_at_throw()) }

pub fn Camera.station_turn(self) -> F64 { @turn_at_throw() + @viewpoint.station_turn(@seconds) }

pub fn Camera.sky_turn(self) -> F64 {
  match @viewpoint {
    :inside => -(@phase + spin * @seconds)
    :outside => 0.0
  }
}

fn Camera.turn_at_throw(self) -> F64 {
  match @viewpoint {
    :inside => 0.0
    :outside => @phase
  }
}
