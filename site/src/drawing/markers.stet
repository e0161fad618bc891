// Numbers each contact where it happened, to match the lists under the pictures.
import ../rules/contact { Event }
import ../rules/course { seconds_at }
import ../rules/flight { Flight }
import ../rules/vector { Vector }
import ./camera { Camera, picture_size }
import ./pen { Pen }
import ./trail { place_parcel }

pub table marker_color(event: Event) -> Literal {
  :ended(:caught) => "#15803d"
  :ended(_)       => "#b91c1c"
  :warmed         => "#c2570a"
  :passed(_, _)   => "#47537d"
}

const badge_radius = 0.72

// `place` is where the parcel was, and `badge` is the middle of the disc that has the number.
data Marker { number: Int, event: Event, place: Vector, badge: Vector }

fn lay_out_markers(camera: Camera, flight: Flight) -> List<Marker> {
  // Whatever the viewpoint, each contact so far is marked where it happened, and numbered in order.
  claim result.size == flight.contacts_by(camera.seconds).size
  claim every index, marker in result { is_marker_of(marker, camera, flight, index) }

  // No number hides another.
  claim every later in 0..result.size {
    every earlier in 0..later { not overlap(result[earlier].badge, result[later].badge) }
  }

  // Each is wholly in the picture, and clear of its rounded corners.
  claim every marker in result { marker.badge.length() + badge_radius <= picture_size / 2.0 }

  var markers = List<Marker>()
  for index, contact in flight.contacts_by(camera.seconds) {
    place = place_parcel(camera, flight.course.line, seconds_at(contact.tick))
    badge = free_spot(place, markers)
    markers.push(Marker { number: index + 1, event: contact.event, place, badge })
  }

  markers
}

spec fn is_marker_of(marker: Marker, camera: Camera, flight: Flight, index: Int) -> Bool {
  contact = flight.contacts.get(index) else return false
  position = flight.course.line.position(camera.viewpoint, seconds_at(contact.tick))
  marker.number == index + 1
    and identical(marker.event, contact.event)
    and identical(marker.place, camera.place(position))
}

spec fn overlap(a: Vector, b: Vector) -> Bool { a.distance_to(b) < 2.0 * badge_radius }

// A number stands off toward the hub, so that it covers neither the parcel nor its catcher. At the
// hub itself, it stands off the other way. It stands further off if an earlier number is there, as
// when a parcel hangs still in space and has all of its contacts in one place.
fn free_spot(place: Vector, earlier: [Marker]) -> Vector {
  away = place * ((if place.length() < 5.0 { 1.0 } else { -1.0 }) / place.length())
  var spot = place + away * 2.0
  while earlier.any(marker => marker.badge.distance_to(spot) < 2.0 * badge_radius) {
    spot += away * 1.5
  }

  spot
}

pub fn draw_markers(pen: Pen, camera: Camera, flight: Flight) {
  markers = lay_out_markers(camera, flight)

  // The stems go first, so that none crosses a number.
  for marker in markers {
    pen.line([marker.place, marker.badge], 0.07, marker_color(marker.event))
    pen.disc(marker.place, 0.16, marker_color(marker.event))
  }

  for marker in markers {
    pen.disc(marker.badge, badge_radius, "#ffffff")
    pen.label(marker.badge, "{marker.number}", 0.82, "#ffffff", marker_color(marker.event))
  }
}
