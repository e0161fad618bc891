// Follows one pointer as it drags in the inside view. That aims the throw, or else moves a piece of
// the draft.
import ./drawing/aiming { aim_for_point }
import ./drawing/camera { place_at }
import ./game
import ./grip { Grip, grip_at }
import ./rules/aim { Aim }
import ./rules/vector { Vector }
import ./workshop

// What's being dragged, as it was at the press. It goes back to that if the browser takes the
// gesture away.
type Held = aim(Aim) | piece(Grip)

data Drag { pointer: Int, held: Held }

var drag: Drag? = none

fn place_of(event: PointerEvent) -> Vector {
  place_at(event.x / event.width, event.y / event.height)
}

pub fn start(event: PointerEvent) {
  if event.button != 0 or @drag is not none { return }
  held: Held = if game.activity == :making {
    :piece((await grip_at(place_of(event))) else return)
  } else {
    :aim(game.aim)
  }

  @drag = Drag { pointer: event.id, held }
  follow(event)
}

pub fn follow(event: PointerEvent) {
  if edit @drag is some(drag) and drag.pointer == event.id {
    to = place_of(event)
    match edit drag.held {
      :aim(_) => game.set_aim(aim_for_point(to))
      :piece(grip) => if grip.move_to(to, event.width) is some(moved) { workshop.put(moved) }
    }
  }
}

pub fn end(event: PointerEvent) {
  if @drag?.pointer == event.id { @drag = none }
}

pub fn cancel(event: PointerEvent) {
  if @drag is some(drag) and drag.pointer == event.id {
    match drag.held {
      :aim(aim) => game.set_aim(aim)
      :piece(grip) => workshop.put(grip.piece)
    }
  }

  end(event)
}
