// The two views of the station, side by side.
import browser
import ./drawing/aiming { aim_for_point }
import ./drawing/markers { marker_color }
import ./drawing/pen { Pen }
import ./drawing/scene { draw_scene }
import ./game
import ./prose { Prose }
import ./rules/aim { Aim }
import ./rules/course { seconds_at }
import ./rules/line { Viewpoint }
import ./rules/playback { Playback }
import ./wording

table heading(viewpoint: Viewpoint) -> Str {
  :inside  => "From inside"
  :outside => "From outside"
}

table caption(viewpoint: Viewpoint) -> Str {
  :inside  => "as the residents see it"
  :outside => "where the parcel flies straight"
}

table legend(viewpoint: Viewpoint) -> Str {
  :inside  => "The arrow is your throw, the dots are its path, and gray trails are misses."
  :outside => "The gray arrow is the floor's own speed. Your throw adds to it."
}

table making_legend(viewpoint: Viewpoint) -> Str {
  :inside  => "The gold ring shows whose figures are below."
  :outside => "The same round, turning with the station."
}

// The pointer that's aiming, and the aim to go back to if the browser takes the gesture away.
data Drag { pointer: Int, aim_before: Aim }

var drag: Drag? = none

fn start_drag(event: PointerEvent) {
  if event.button != 0 or @drag is not none { return }
  @drag = Drag { pointer: event.id, aim_before: game.aim }
  follow_drag(event)
}

fn follow_drag(event: PointerEvent) {
  if @drag?.pointer != event.id { return }
  game.set_aim(aim_for_point(event.x / event.width, event.y / event.height))
}

fn end_drag(event: PointerEvent) {
  if @drag?.pointer == event.id { @drag = none }
}

fn cancel_drag(event: PointerEvent) {
  if @drag is some(drag) and drag.pointer == event.id { game.set_aim(drag.aim_before) }
  end_drag(event)
}

pub view Picture(viewpoint: Viewpoint) {
  <section class="picture {viewpoint.name}" aria-label={heading(viewpoint)}>
    <h3>{heading(viewpoint)} " " <small>{caption(viewpoint)}</small></h3>
    <canvas
      role="img"
      aria-label="The station, {caption(viewpoint)}"
      on.mount={await paint(element, viewpoint)}
      on.pointerdown={if viewpoint == :inside and not game.is_making { start_drag(event) }}
      on.pointermove={follow_drag(event)}
      on.pointerup={end_drag(event)}
      on.pointercancel={cancel_drag(event)}
      on.lostpointercapture={end_drag(event)}
    ></canvas>
    if game.shown is some(shown) {
      <Contacts shown={shown}/>
      if viewpoint == :outside {
        <p class="arc-note">{wording.arc(shown.attempt.flight.course.order.recipient.person)}</p>
      }
    } else {
      <p class="legend">
        {if game.is_making { making_legend(viewpoint) } else { legend(viewpoint) }}
      </p>
    }
  </section>
}

view Contacts(shown: Playback) {
  <ol class="contacts" aria-label="Contacts">
    for index, contact in shown.contacts() key index {
      <li>
        <span class="marker" style.background-color={marker_color(contact.event)}>
          "{index + 1}"
        </span>
        <span class="what"><Prose text={wording.event(shown.attempt.flight, contact.event)}/></span>
        <span class="when">{wording.time(seconds_at(contact.tick))}</span>
      </li>
    }
  </ol>
}

fn paint(canvas: HTMLCanvasElement, viewpoint: Viewpoint) {
  context = canvas.get_context("2d") else return
  loop {
    width = F64(canvas.client_width)
    pixels = (width * window.device_pixel_ratio).to_int_clamped(1, 2048)
    if canvas.width != pixels or canvas.height != pixels {
      canvas.width = pixels
      canvas.height = pixels
    }

    draw_scene(Pen { context }, F64(pixels), width, game.scene, viewpoint)
    _ = await Window.next_frame()
  }
}
