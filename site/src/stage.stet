// One view of the station, with its heading and what's said under it.
import browser
import ./clock
import ./contacts { Contacts }
import ./dragging
import ./game
import ./painting
import ./rules/line { Viewpoint }
import ./wording

table heading(viewpoint: Viewpoint) -> Str {
  :inside  => "From inside"
  :outside => "From outside"
}

table caption(viewpoint: Viewpoint) -> Str {
  :inside  => "as the residents see it"
  :outside => "where the parcel flies straight"
}

table legend(viewpoint: Viewpoint) -> Str {
  :inside  => "The arrow is your throw, the dots are its path, and gray trails are misses."
  :outside => "The gray arrow is the floor's own speed. Your throw adds to it."
}

table making_legend(viewpoint: Viewpoint) -> Str {
  :inside  => "Drag anything to move it. The gold ring shows whose figures are below."
  :outside => "The same round, turning with the station."
}

pub view Picture(viewpoint: Viewpoint) {
  <section class="picture {viewpoint.name}" aria-label={heading(viewpoint)}>
    <h3>{heading(viewpoint)} " " <small>{caption(viewpoint)}</small></h3>
    <canvas
      role="img"
      aria-label="The station, {caption(viewpoint)}"
      on.mount={await painting.paint(element, viewpoint)}
      on.pointerdown={if viewpoint == :inside { await dragging.start(event) }}
      on.pointermove={dragging.follow(event)}
      on.pointerup={dragging.end(event)}
      on.pointercancel={dragging.cancel(event)}
      on.lostpointercapture={dragging.end(event)}
    ></canvas>
    if clock.shown is some(shown) {
      <Contacts shown={shown}/>
      if viewpoint == :outside {
        <p class="arc-note">{wording.arc(shown.attempt.flight.course.order.recipient.person)}</p>
      }
    } else {
      <p class="legend">
        {if game.activity == :making { making_legend(viewpoint) } else { legend(viewpoint) }}
      </p>
    }
  </section>
}
