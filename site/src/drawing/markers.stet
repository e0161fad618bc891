// Numbers each contact where it happened, to match the lists under the pictures.
import ../rules/contact { Event }
import ../rules/course { seconds_at }
import ../rules/flight { Flight }
import ../rules/vector { Vector }
import ./camera { Camera, picture_size }
import ./pen { Pen }
import ./trail { place_parcel }

pub table marker_color(event: Event) -> Literal {
  :ended(:caught) => "#15803d"
  :ended(_)       => "#b91c1c"
  :warmed         => "#c2570a"
  :passed(_, _)   => "#47537d"
}

// A number's disc has this radius in a large picture, and type of this size, in meters.
const usual_radius = 0.72
const usual_type = 0.82

// A digit is some seven tenths as high as its type, so this keeps it over eight CSS pixels.
const least_type_pixels = 12.0

// Four discs have to fit in the ring. This holds them back only in a picture under 120 pixels wide.
const largest_radius = 3.0

// A disc's middle keeps this many radii from every contact's place, so that its dot shows.
const elbow_room = 1.3

// The discs' radius, in a picture that's this many CSS pixels wide.
fn badge_radius(width: F64) -> F64 {
  least_type = least_type_pixels / width * picture_size
  (usual_radius * least_type / usual_type).clamp(usual_radius, largest_radius)
}

// `place` is where the parcel was, and `badge` is the middle of the disc that has the number.
data Marker { number: Int, event: Event, place: Vector, badge: Vector }

fn lay_out_markers(camera: Camera, flight: Flight, radius: F64) -> List<Marker> {
  // Whatever the viewpoint, each contact so far is marked where it happened, and numbered in order.
  claim result.size == flight.contacts_by(camera.seconds).size
  claim every index, marker in result { is_marker_of(marker, camera, flight, index) }

  // No number hides another, or the place of any contact.
  claim every later in 0..result.size {
    every earlier in 0..later {
      result[earlier].badge.distance_to(result[later].badge) >= 2.0 * radius
    }
  }

  claim every marker in result {
    every other in result { other.place.distance_to(marker.badge) > elbow_room * radius }
  }

  // Each is wholly in the picture, and clear of its rounded corners.
  claim every marker in result { marker.badge.length() + radius <= picture_size / 2.0 }

  // The places that are still to come are kept clear too, so that no number has to move.
  places = flight.contacts.map(
    contact => place_parcel(camera, flight.course.line, seconds_at(contact.tick))
  )

  var markers = List<Marker>()
  for index, contact in flight.contacts_by(camera.seconds) {
    invariant every marker in markers {
      marker.badge.length() + radius <= picture_size / 2.0
        and every other in places { other.distance_to(marker.badge) > elbow_room * radius }
    }

    place = places[index]
    badge = choose_spot(place, radius, places, markers)
    markers.push(Marker { number: index + 1, event: contact.event, place, badge })
  }

  markers
}

spec fn is_marker_of(marker: Marker, camera: Camera, flight: Flight, index: Int) -> Bool {
  contact = flight.contacts.get(index) else return false
  position = flight.course.line.position(camera.viewpoint, seconds_at(contact.tick))
  marker.number == index + 1
    and identical(marker.event, contact.event)
    and identical(marker.place, camera.place(position))
}

fn choose_spot(place: Vector, radius: F64, places: [Vector], earlier: [Marker]) -> Vector {
  claim is_free(result, radius, places, earlier)

  free = spots_near(place, radius).filter(spot => is_free(spot, radius, places, earlier))
  neat = free.first_where(spot => not earlier.any(other => is_tangled(place, spot, radius, other)))
  neat else free.first() else panic("there's no room for a contact's number")
}

fn is_free(spot: Vector, radius: F64, places: [Vector], earlier: [Marker]) -> Bool {
  spot.length() + radius <= picture_size / 2.0
    and places.all(place => place.distance_to(spot) > elbow_room * radius)
    and earlier.all(marker => marker.badge.distance_to(spot) >= 2.0 * radius)
}

// A stem that runs under another number seems to be that one's. That does no harm in a row, whose
// contacts are all within a couple of meters.
fn is_tangled(place: Vector, spot: Vector, radius: F64, other: Marker) -> Bool {
  other.place.distance_to(place) > 2.0
    and (other.badge.distance_to_segment(place, spot) < radius
      or spot.distance_to_segment(other.place, other.badge) < radius)
}

// In degrees.
const swings = [30.0, -30.0, 60.0, -60.0, 90.0, -90.0, 120.0, -120.0, 150.0, -150.0, 180.0]

// Where a number may stand, best first. It stands off toward the hub, so that it covers neither the
// parcel nor its catcher. At the hub itself, it stands off the other way. Numbers that want the
// same spot make a row, as when a parcel hangs still in space, and otherwise swing to the side.
fn spots_near(place: Vector, radius: F64) -> List<Vector> {
  away = place * ((if place.length() < 5.0 { 1.0 } else { -1.0 }) / place.length())
  distances = List.filled_by(4, step => 1.28 + radius + F64(step) * (2.0 * radius + 0.06))
  row = distances.map(distance => place + away * distance)
  row + row.flat_map(spot => swings.map(swing => place + (spot - place).turned(swing.to_radians())))
}

// `width` is the picture's, in CSS pixels.
pub fn draw_markers(pen: Pen, camera: Camera, flight: Flight, width: F64) {
  radius = badge_radius(width)
  growth = radius / usual_radius
  markers = lay_out_markers(camera, flight, radius)

  // The stems go first, so that none crosses a number.
  for marker in markers {
    pen.line([marker.place, marker.badge], 0.07 * growth, marker_color(marker.event))
    pen.disc(marker.place, 0.16 * growth, marker_color(marker.event))
  }

  for marker in markers {
    pen.disc(marker.badge, radius, "#ffffff")
    pen.label(
      marker.badge,
      "{marker.number}",
      usual_type * growth,
      "#ffffff",
      marker_color(marker.event),
    )
  }
}
