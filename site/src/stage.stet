// The two views of the station, side by side.
import browser
import ./clock
import ./drawing/aiming { aim_for_point }
import ./drawing/camera { picture_size, place_at }
import ./drawing/handles { dragged, piece_at }
import ./drawing/markers { marker_color }
import ./game
import ./inspector
import ./painting
import ./prose { Prose }
import ./rules/aim { Aim }
import ./rules/course { seconds_at }
import ./rules/draft { Piece }
import ./rules/line { Viewpoint }
import ./rules/playback { Playback }
import ./rules/vector { Vector }
import ./wording
import ./workshop

table heading(viewpoint: Viewpoint) -> Str {
  :inside  => "From inside"
  :outside => "From outside"
}

table caption(viewpoint: Viewpoint) -> Str {
  :inside  => "as the residents see it"
  :outside => "where the parcel flies straight"
}

table legend(viewpoint: Viewpoint) -> Str {
  :inside  => "The arrow is your throw, the dots are its path, and gray trails are misses."
  :outside => "The gray arrow is the floor's own speed. Your throw adds to it."
}

table making_legend(viewpoint: Viewpoint) -> Str {
  :inside  => "Drag anything to move it. The gold ring shows whose figures are below."
  :outside => "The same round, turning with the station."
}

// What's being dragged, as it was at the press. It goes back to that if the browser takes the
// gesture away.
type Held = aim(Aim) | piece(Piece)

data Drag { pointer: Int, held: Held, from: Vector, has_moved: Bool = false }

var drag: Drag? = none

// A press that slips by fewer CSS pixels than this only picks a piece.
const slip_pixels = 4.0

fn place_of(event: PointerEvent) -> Vector {
  place_at(event.x / event.width, event.y / event.height)
}

fn start_drag(event: PointerEvent) {
  if event.button != 0 or @drag is not none { return }
  from = place_of(event)
  if game.activity == :making {
    pressed = piece_at(workshop.pieces, workshop.picked_index, from) else return
    await inspector.leave_field()
    workshop.pick(pressed)
  }

  held: Held = if game.activity == :making { :piece(workshop.picked) } else { :aim(game.aim) }
  @drag = Drag { pointer: event.id, held, from }
  follow_drag(event)
}

fn follow_drag(event: PointerEvent) {
  if edit @drag is some(drag) and drag.pointer == event.id {
    to = place_of(event)
    if to.distance_to(drag.from) / picture_size * event.width >= slip_pixels {
      drag.has_moved = true
    }

    match drag.held {
      :aim(_) => game.set_aim(aim_for_point(to))
      :piece(piece) => if drag.has_moved { workshop.put(dragged(piece, drag.from, to)) }
    }
  }
}

fn end_drag(event: PointerEvent) {
  if @drag?.pointer == event.id { @drag = none }
}

fn cancel_drag(event: PointerEvent) {
  if @drag is some(drag) and drag.pointer == event.id {
    match drag.held {
      :aim(aim) => game.set_aim(aim)
      :piece(piece) => workshop.put(piece)
    }
  }

  end_drag(event)
}

pub view Picture(viewpoint: Viewpoint) {
  <section class="picture {viewpoint.name}" aria-label={heading(viewpoint)}>
    <h3>{heading(viewpoint)} " " <small>{caption(viewpoint)}</small></h3>
    <canvas
      role="img"
      aria-label="The station, {caption(viewpoint)}"
      on.mount={await painting.paint(element, viewpoint)}
      on.pointerdown={if viewpoint == :inside { await start_drag(event) }}
      on.pointermove={follow_drag(event)}
      on.pointerup={end_drag(event)}
      on.pointercancel={cancel_drag(event)}
      on.lostpointercapture={end_drag(event)}
    ></canvas>
    if clock.shown is some(shown) {
      <Contacts shown={shown}/>
      if viewpoint == :outside {
        <p class="arc-note">{wording.arc(shown.attempt.flight.course.order.recipient.person)}</p>
      }
    } else {
      <p class="legend">
        {if game.activity == :making { making_legend(viewpoint) } else { legend(viewpoint) }}
      </p>
    }
  </section>
}

view Contacts(shown: Playback) {
  <ol class="contacts" aria-label="Contacts">
    for index, contact in shown.contacts() key index {
      <li>
        <span class="marker" style.background-color={marker_color(contact.event)}>
          "{index + 1}"
        </span>
        <span class="what"><Prose text={wording.event(shown.attempt.flight, contact.event)}/></span>
        <span class="when">{wording.time(seconds_at(contact.instant))}</span>
      </li>
    }
  </ol>
}
