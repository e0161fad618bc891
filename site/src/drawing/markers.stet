// Numbers each contact where it happened, to match the lists under the pictures.
import ../rules/contact { Event }
import ../rules/course { seconds_at }
import ../rules/flight { Flight }
import ../rules/vector { Vector }
import ./camera { Camera, picture_size }
import ./pen { Pen }
import ./trail { place_parcel }

pub table marker_color(event: Event) -> Literal {
  :ended(:caught) => "#15803d"
  :ended(_)       => "#b91c1c"
  :warmed         => "#c2570a"
  :passed(_, _)   => "#47537d"
}

// A number's disc has this radius in a large picture, and type of this size, in meters.
const usual_radius = 0.72
const usual_type = 0.82

// A digit is some seven tenths as high as its type, so this keeps it over eight CSS pixels.
const least_type_pixels = 12.0

// Four discs have to fit in the ring. This holds them back only in a picture under 120 pixels wide.
const largest_radius = 3.0

// A disc's middle keeps this many radii from every contact's place, so that its dot shows.
const elbow_room = 1.3

// The meters from a contact's place to the rim of its disc, at the nearest. A disc of the usual
// size then has its middle 2 m off, which clears both the parcel and its catcher.
const shortest_stem = 1.28

// The meters between discs that stand side by side. If they just touched, rounding could make one
// seem to overlap the next, and its spot would be passed over.
const disc_gap = 0.06

// The discs' radius, in a picture that's this many CSS pixels wide.
fn badge_radius(width: F64) -> F64 {
  least_type = least_type_pixels / width * picture_size
  (usual_radius * least_type / usual_type).clamp(usual_radius, largest_radius)
}

// `place` is where the parcel was, and `badge` is the middle of the disc that has the number.
data Marker { number: Int, event: Event, place: Vector, badge: Vector }

// It's none if there's no room for numbers of this size.
fn lay_out_markers(camera: Camera, flight: Flight, radius: F64) -> List<Marker>? {
  // Whatever the viewpoint, each contact so far is marked where it happened, and numbered in order.
  claim if result is some(markers) {
    markers.size == flight.contacts_by(camera.seconds).size
      and every index, marker in markers { is_marker_of(marker, camera, flight, index) }
  }

  claim if result is some(markers) { are_in_sight(markers, radius) }

  // The contacts that are still to come are laid out too, so that no number has to move.
  markers =
    try (arrange(camera, flight, radius, :loose) else arrange(camera, flight, radius, :packed))
  markers[..flight.contacts_by(camera.seconds).size]
}

// Packed numbers may be further from their contacts, but leave no gaps, so more of them fit.
type Arrangement = loose | packed

fn arrange(camera: Camera, flight: Flight, radius: F64, arrangement: Arrangement) -> List<Marker>? {
  claim if result is some(markers) {
    markers.size == flight.contacts.size
      and every index, marker in markers { is_marker_of(marker, camera, flight, index) }
      and are_in_sight(markers, radius)
  }

  places = flight.contacts.map(
    contact => place_parcel(camera, flight.course.line, seconds_at(contact.instant))
  )

  var markers = List<Marker>()
  for index, contact in flight.contacts {
    invariant markers.size == index
    invariant every at, marker in markers { identical(marker.place, places[at]) }
    invariant every later in 0..markers.size {
      every earlier in 0..later {
        markers[earlier].badge.distance_to(markers[later].badge) >= 2.0 * radius
      }
    }

    invariant every marker in markers {
      marker.badge.length() + radius <= picture_size / 2.0
        and every other in places { other.distance_to(marker.badge) > elbow_room * radius }
    }

    place = places[index]
    spots = match arrangement {
      :loose => spots_near(place, radius)
      :packed => honeycomb(radius, places[0]).sorted_by(spot => spot.distance_to(place))
    }

    badge = try choose_spot(spots, place, radius, places, markers)
    markers.push(Marker { number: index + 1, event: contact.event, place, badge })
  }

  markers
}

spec fn are_in_sight(markers: [Marker], radius: F64) -> Bool {
  // No number hides another, or the place of any contact.
  every later in 0..markers.size {
    every earlier in 0..later {
      markers[earlier].badge.distance_to(markers[later].badge) >= 2.0 * radius
    }
  }
    and every marker in markers {
      every other in markers { other.place.distance_to(marker.badge) > elbow_room * radius }
    }
    // Each is wholly in the picture, and clear of its rounded corners.
    and every marker in markers { marker.badge.length() + radius <= picture_size / 2.0 }
}

spec fn is_marker_of(marker: Marker, camera: Camera, flight: Flight, index: Int) -> Bool {
  contact = flight.contacts.get(index) else return false
  position = flight.course.line.position(camera.viewpoint, seconds_at(contact.instant))
  marker.number == index + 1
    and identical(marker.event, contact.event)
    and identical(marker.place, camera.place(position))
}

fn choose_spot(
  spots: [Vector],
  place: Vector,
  radius: F64,
  places: [Vector],
  earlier: [Marker],
) -> Vector? {
  claim if result is some(spot) { is_free(spot, radius, places, earlier) }

  free = spots.filter(spot => is_free(spot, radius, places, earlier))
  neat = free.first_where(spot => not earlier.any(other => is_tangled(place, spot, radius, other)))
  neat else free.first()
}

fn is_free(spot: Vector, radius: F64, places: [Vector], earlier: [Marker]) -> Bool {
  spot.length() + radius <= picture_size / 2.0
    and places.all(place => place.distance_to(spot) > elbow_room * radius)
    and earlier.all(marker => marker.badge.distance_to(spot) >= 2.0 * radius)
}

// A stem that runs under another number seems to be that one's. That does no harm in a row, whose
// contacts are all within a couple of meters.
fn is_tangled(place: Vector, spot: Vector, radius: F64, other: Marker) -> Bool {
  other.place.distance_to(place) > 2.0
    and (other.badge.distance_to_segment(place, spot) < radius
      or spot.distance_to_segment(other.place, other.badge) < radius)
}

// From the middle of one disc to the middle of the one beside it.
fn spacing(radius: F64) -> F64 { 2.0 * radius + disc_gap }

// In degrees.
const swings = [30.0, -30.0, 60.0, -60.0, 90.0, -90.0, 120.0, -120.0, 150.0, -150.0, 180.0]

// Where a number may stand, best first. It stands off toward the hub, so that it covers neither the
// parcel nor its catcher. At the hub itself, it stands off the other way. Numbers that want the
// same spot make a row, as when a parcel hangs still in space, and otherwise swing to the side.
fn spots_near(place: Vector, radius: F64) -> List<Vector> {
  away = place * ((if place.length() < 5.0 { 1.0 } else { -1.0 }) / place.length())
  distances = List.filled_by(4, step => shortest_stem + radius + F64(step) * spacing(radius))
  row = distances.map(distance => place + away * distance)
  row + row.flat_map(spot => swings.map(swing => place + (spot - place).turned(swing.to_radians())))
}

// Spots that cover the picture as closely as discs can stand. One row runs from the axle through
// `place`, so a picture has the same room however it has turned.
fn honeycomb(radius: F64, place: Vector) -> List<Vector> {
  pitch = spacing(radius)
  along = place * (pitch / place.length())
  aslant = along.turned(60.0.to_radians())
  count = (picture_size / 2.0 / pitch).ceil().to_int_clamped(0, 100)
  var spots = List<Vector>()
  for row in -count..=count {
    for column in -count..=count { spots.push(aslant * F64(row) + along * F64(column)) }
  }

  spots
}

// The markers and their radius, which is less than `wanted` only if they couldn't all fit.
fn fit_markers(camera: Camera, flight: Flight, wanted: F64) -> (List<Marker>, F64) {
  var radius = wanted
  loop {
    if lay_out_markers(camera, flight, radius) is some(markers) { return (markers, radius) }
    radius *= 0.95
  }
}

// `width` is the picture's, in CSS pixels.
pub fn draw_markers(pen: Pen, camera: Camera, flight: Flight, width: F64) {
  (markers, radius) = fit_markers(camera, flight, badge_radius(width))
  growth = radius / usual_radius

  // The stems go first, so that none crosses a number.
  for marker in markers {
    pen.line([marker.place, marker.badge], 0.07 * growth, marker_color(marker.event))
    pen.disc(marker.place, 0.16 * growth, marker_color(marker.event))
  }

  for marker in markers {
    pen.disc(marker.badge, radius, "#ffffff")
    pen.round_label(
      marker.badge,
      "{marker.number}",
      usual_type * growth,
      "#ffffff",
      marker_color(marker.event),
    )
  }
}
