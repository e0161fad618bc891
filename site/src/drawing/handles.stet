// Where the pieces of a draft are in the picture, and where dragging takes them.
import ../rules/design { Lunch, Span, crown_heights, from_tenths, lamp_heights, tower_heights }
import ../rules/draft { Piece, bearing_of }
import ../rules/resident { hand_height }
import ../rules/station { spot }
import ../rules/vector { Vector }
import ./pen { Pen }
import ./people { ink }

// A press takes hold of a piece from this many meters away.
const grip = 2.3

// Her hands, or the middle of the lamp, the crown or the opening.
fn handle_of(piece: Piece) -> Vector {
  height = match piece {
    :lunch(_, Lunch { owner: :neighbor(her), .. }) => from_tenths(her.tower else 0) + hand_height
    :lunch(_, Lunch { owner: :you(lamp), .. }) => from_tenths(lamp.height)
    :thing(_, :tree(tree)) => from_tenths(tree.height)
    :thing(_, :spoke(spoke)) => from_tenths(spoke.bottom + spoke.top) / 2.0
  }

  spot(F64(piece.bearing()), height)
}

pub fn draw_picked(pen: Pen, piece: Piece) {
  pen.circle(handle_of(piece), grip, 0.3, ink)
  pen.circle(handle_of(piece), grip, 0.16, "#ffc45e")
}

// The position of the piece that a press takes hold of. Of two in one place, that's the picked one.
pub fn piece_at(pieces: [Piece], picked: Int, point: Vector) -> Int? {
  distances = pieces.map(piece => distance_from(piece, point))
  nearest = try distances.find_min_by(distance => distance)
  if distances[nearest] > grip { return none }
  if distances[picked] == distances[nearest] { picked } else { nearest }
}

// A trunk, a post or a spoke can be held too, but less readily than something's handle.
fn distance_from(piece: Piece, point: Vector) -> F64 {
  (handle, foot) = (handle_of(piece), spot(F64(piece.bearing()), 0.0))
  to_stalk = match piece {
    :lunch(_, Lunch { owner: :you(_), .. }) => F64.infinity()
    :thing(_, :spoke(_)) => point.distance_to_segment(foot, Vector {})
    else => point.distance_to_segment(foot, handle)
  }

  min(point.distance_to(handle), to_stalk + 1.0)
}

// A piece goes as far round the ring as the pointer has. A lamp, a crown or a tower also rises with
// it, as far as it may.
pub fn dragged(take piece: Piece, from: Vector, to: Vector) -> Piece {
  turn = (to.x.atan2(to.y) - from.x.atan2(from.y)).to_degrees()
  bearing = bearing_of(piece.bearing() + turn.round().to_int_clamped(-360, 360))
  rise = from.length() - to.length()
  match edit piece {
    :lunch(_, Lunch { owner: :neighbor(her), .. }) => {
      her.bearing = bearing
      if her.tower is some(height) { her.tower = raised(height, rise, tower_heights) }
    }
    :lunch(_, Lunch { owner: :you(lamp), .. }) => {
      lamp.bearing = bearing
      lamp.height = raised(lamp.height, rise, lamp_heights)
    }
    :thing(_, :tree(tree)) => {
      tree.bearing = bearing
      tree.height = raised(tree.height, rise, crown_heights)
    }
    :thing(_, :spoke(spoke)) => spoke.bearing = bearing
  }

  piece
}

fn raised(tenths: Int, meters: F64, span: Span) -> Int {
  (F64(tenths) + meters * 10.0).round().to_int_clamped(span.low, span.high)
}
