// A piece of the draft that's held by the pointer.
import ./drawing/camera { picture_size }
import ./drawing/handles { dragged, piece_at }
import ./inspector
import ./rules/draft { Piece }
import ./rules/vector { Vector }
import ./workshop

// `piece` is as it was at the press, and `from` is where that was.
pub type Grip { pub readonly piece: Piece, from: Vector, has_moved: Bool = false }

// A press that slips by fewer CSS pixels than this only picks a piece.
const slip_pixels = 4.0

// Picks the piece that's at this place, if there is one, and takes hold of it.
pub fn grip_at(from: Vector) -> Grip? {
  pressed = try piece_at(workshop.pieces, workshop.picked_index, from)
  await inspector.leave_field()
  workshop.pick(pressed)
  Grip { piece: workshop.picked, from }
}

// The piece as it's now dragged, or none while the press has only slipped. `width` is the
// picture's, in CSS pixels.
pub fn Grip.move_to(edit self, to: Vector, width: F64) -> Piece? {
  if to.distance_to(@from) / picture_size * width >= slip_pixels { @has_moved = true }
  if @has_moved { dragged(@piece, @from, to) } else { none }
}
