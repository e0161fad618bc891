// The two views of the station, side by side.
import browser
import ./drawing/markers { marker_color }
import ./drawing/pen { Pen }
import ./drawing/scene { draw_scene }
import ./game
import ./rules/course { seconds_at }
import ./rules/line { Viewpoint }
import ./wording

table heading(viewpoint: Viewpoint) -> Str {
  :inside  => "From inside"
  :outside => "From outside"
}

table caption(viewpoint: Viewpoint) -> Str {
  :inside  => "as the residents see it"
  :outside => "where the parcel flies straight"
}

pub view Picture(viewpoint: Viewpoint) {
  <section class="picture {viewpoint.name}" aria-label={heading(viewpoint)}>
    <h3>{heading(viewpoint)} " " <small>{caption(viewpoint)}</small></h3>
    <canvas
      role="img"
      aria-label="The station, {caption(viewpoint)}"
      on.mount={await paint(element, viewpoint)}
    ></canvas>
    <Contacts/>
  </section>
}

view Contacts() {
  <ol class="contacts" aria-label="Contacts">
    if game.shown is some(shown) {
      for index, contact in shown.contacts() key index {
        <li>
          <span class="marker" style.background-color={marker_color(contact.event)}>
            "{index + 1}"
          </span>
          <span class="what">{wording.event(shown.attempt.flight, contact.event)}</span>
          <span class="when">{wording.time(seconds_at(contact.tick))}</span>
        </li>
      }
    }
  </ol>
}

fn paint(canvas: HTMLCanvasElement, viewpoint: Viewpoint) {
  context = canvas.get_context("2d") else return
  loop {
    pixels = (F64(canvas.client_width) * window.device_pixel_ratio).to_int_clamped(1, 2048)
    if canvas.width != pixels or canvas.height != pixels {
      canvas.width = pixels
      canvas.height = pixels
    }

    draw_scene(Pen { context }, F64(pixels), game.scene, viewpoint)
    _ = await Window.next_frame()
  }
}
