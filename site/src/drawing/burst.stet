// The confetti after a catch, and the crumbs after a crash.
import ../rules/flight { Flight }
import ../rules/vector { Vector }
import ./camera { Camera }
import ./pen { Pen, point }
import ./trail { place_parcel }

const burst_seconds = 1.2

const confetti: List<Text> = ["#ffb020", "#d62f6c", "#2468dc", "#15a05a", "#8347d6"]
const crumbs: List<Text> = ["#c98a4b", "#855a3c"]

// Turning by this many radians for each piece spreads any number of them evenly.
const golden_angle = 2.39996

// `age` is the seconds since the flight ended.
pub fn draw_burst(pen: Pen, camera: Camera, flight: Flight, age: F64) {
  if age <= 0.0 or age >= burst_seconds { return }
  center = place_parcel(camera, flight.course.line, flight.duration())
  match flight.ending {
    :caught => scatter(pen, center, confetti, 44, 5.0, age / burst_seconds)
    :hit(_) => scatter(pen, center, crumbs, 14, 1.8, age / burst_seconds)
    :adrift => return
  }
}

fn scatter(pen: Pen, center: Vector, colors: [Text], count: Int, range: F64, progress: F64) {
  spread = range * (1.0 - (1.0 - progress).powi(3))
  size = 0.5 * (1.0 - progress * progress)
  for piece in 0..count {
    distance = spread * (F64(piece + 1) / F64(count)).sqrt()
    place = center + point(distance, 0.0).turned(golden_angle * F64(piece))
    pen.placed(place, F64(piece) + 6.0 * progress, () => {
      pen.box(point(0.0, 0.0), size, size * 0.55, colors[piece % colors.size])
    })
  }
}
