// Draws a parcel in flight, and the way that it has come.
import ../rules/course { seconds_at }
import ../rules/flight { Flight }
import ../rules/line { Line }
import ../rules/vector { Vector }
import ./camera { Camera }
import ./pen { Pen }
import ./people { color_of, draw_parcel }

// Where a parcel is in the picture, this long after its throw.
pub fn place_parcel(camera: Camera, line: Line, seconds: F64) -> Vector {
  camera.place(line.position(camera.viewpoint, seconds))
}

// The times from 0 up to and including `until`, `step` apart.
pub fn times_until(until: F64, step: F64) -> List<F64> {
  steps = (until / step).ceil().to_int_clamped(0, 10_000)
  List.filled_by(steps + 1, i => min(F64(i) * step, until))
}

pub fn draw_trail(pen: Pen, camera: Camera, flight: Flight) {
  color = color_of(flight.course.order.recipient.person)
  line = flight.course.line
  trail = times_until(camera.seconds, 0.03).map(seconds => place_parcel(camera, line, seconds))
  pen.line(trail, 0.4, "rgb(255 255 255 / 0.8)")
  pen.line(trail, 0.2, color)

  // The beads are half a second apart. From outside they're evenly spaced, as the speed never
  // changes.
  for seconds in times_until(camera.seconds, 0.5) {
    pen.disc(place_parcel(camera, line, seconds), 0.21, color)
  }
}

pub fn draw_flying_parcel(pen: Pen, camera: Camera, flight: Flight) {
  center = place_parcel(camera, flight.course.line, camera.seconds)
  owner = flight.course.order.recipient.person
  if flight.course.warmed_at is some(instant) and seconds_at(instant) <= camera.seconds {
    pen.disc(center, 0.85, "rgb(255 140 40 / 0.45)")
  }

  // It doesn't tumble, so it keeps its bearings by the stars, and seems to turn only from inside.
  pen.placed(center, camera.sky_turn() + camera.phase, () => draw_parcel(pen, Vector {}, owner))
}

// From outside, this shows the arc along which the floor carries her to meet the parcel.
pub fn draw_journey(pen: Pen, camera: Camera, flight: Flight) {
  recipient = flight.course.order.recipient
  arc = times_until(camera.seconds, 0.05)
    .map(seconds => camera.place(recipient.hands(camera.viewpoint, seconds)))
  pen.line(arc, 0.09, color_of(recipient.person), dashes: [0.05, 0.3])
}
