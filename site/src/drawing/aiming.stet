// Draws the next throw: its arrow, the start of its flight, and the misses before it.
import ../rules/aim { Aim }
import ../rules/flight { Flight }
import ../rules/guide { Guide }
import ../rules/round { thrower }
import ../rules/vector { Vector }
import ./camera { Camera }
import ./pen { Pen }
import ./people { color_of, draw_parcel, ink }
import ./trail { place_parcel, times_until }

// An arrow is as long as the distance that its speed covers in this many seconds.
const arrow_seconds = 0.72

const floor_color = "#7683ad"

// The aim whose arrow ends at this place in the inside view.
pub fn aim_for_point(tip: Vector) -> Aim {
  Aim.toward((tip - thrower.hands(:inside, 0.0)) / arrow_seconds)
}

pub fn draw_held_parcel(pen: Pen, camera: Camera, flight: Flight) {
  owner = flight.course.order.recipient.person
  hands = camera.place(flight.course.line.start)
  pen.placed(hands, camera.station_turn(), () => draw_parcel(pen, Vector {}, owner))
}

pub fn draw_guide(pen: Pen, camera: Camera, guide: Guide) {
  // From outside, an old trail would cross spokes and trees that were elsewhere at the time.
  if camera.viewpoint == :inside {
    for miss in guide.misses { draw_miss(pen, camera, miss) }
  }

  line = guide.flight.course.line
  owner = guide.flight.course.order.recipient.person
  for seconds in times_until(guide.seconds, 0.08) {
    radius = 0.2 - 0.08 * seconds / guide.seconds
    pen.disc(place_parcel(camera, line, seconds), radius, color_of(owner))
  }

  draw_arrows(pen, camera, guide.flight)
}

fn draw_miss(pen: Pen, camera: Camera, miss: Flight) {
  line = miss.course.line
  trail = times_until(miss.duration(), 0.05).map(seconds => place_parcel(camera, line, seconds))
  pen.line(trail, 0.11, "rgb(27 33 69 / 0.22)")
  pen.disc(place_parcel(camera, line, miss.duration()), 0.22, "rgb(27 33 69 / 0.35)")
}

// From outside, the throw's arrow starts where the floor's ends, and the parcel follows their sum.
fn draw_arrows(pen: Pen, camera: Camera, flight: Flight) {
  line = flight.course.line
  hands = camera.place(line.start)
  own = camera.place(flight.aim.velocity() * arrow_seconds)
  match camera.viewpoint {
    :inside => draw_arrow(pen, hands, hands + own, ink)
    :outside => {
      tip = hands + camera.place(line.velocity * arrow_seconds)
      draw_arrow(pen, hands, tip - own, floor_color)
      draw_arrow(pen, tip - own, tip, ink)
    }
  }
}

// It has a white edge, so that it shows against the hull too.
fn draw_arrow(pen: Pen, from: Vector, to: Vector, color: Str) {
  back = (from - to) * (0.65 / from.distance_to(to))
  strokes = [from, to, to + back.turned(0.55), to, to + back.turned(-0.55)]
  pen.line(strokes, 0.36, "#ffffff")
  pen.line(strokes, 0.18, color)
}
