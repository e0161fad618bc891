// Where the pieces of a draft are in the picture.
import ../rules/design { Lunch, from_tenths }
import ../rules/draft { Piece }
import ../rules/resident { hand_height }
import ../rules/station { spot }
import ../rules/vector { Vector }
import ./pen { Pen }
import ./people { ink }

// Her hands, or the middle of the lamp, the crown or the opening.
pub fn handle_of(piece: Piece) -> Vector {
  height = match piece {
    :lunch(_, Lunch { owner: :neighbor(her), .. }) => from_tenths(her.tower else 0) + hand_height
    :lunch(_, Lunch { owner: :you(lamp), .. }) => from_tenths(lamp.height)
    :thing(_, :tree(tree)) => from_tenths(tree.height)
    :thing(_, :spoke(spoke)) => from_tenths(spoke.bottom + spoke.top) / 2.0
  }

  spot(F64(piece.bearing()), height)
}

pub fn draw_picked(pen: Pen, piece: Piece) {
  pen.circle(handle_of(piece), 2.3, 0.3, ink)
  pen.circle(handle_of(piece), 2.3, 0.16, "#ffc45e")
}
