// Numbers each contact where it happened, to match the lists under the pictures.
import ../rules/contact { Event }
import ../rules/course { seconds_at }
import ../rules/flight { Flight }
import ./camera { Camera }
import ./pen { Pen }
import ./trail { place_parcel }

pub table marker_color(event: Event) -> Literal {
  :ended(:caught) => "#15803d"
  :ended(_)       => "#b91c1c"
  :warmed         => "#c2570a"
  :passed(_, _)   => "#47537d"
}

pub fn draw_markers(pen: Pen, camera: Camera, flight: Flight) {
  for index, contact in flight.contacts_by(camera.seconds) {
    place = place_parcel(camera, flight.course.line, seconds_at(contact.tick))
    color = marker_color(contact.event)

    // The number stands off toward the hub, so that it covers neither the parcel nor its catcher.
    // At the hub itself, it stands off the other way.
    lift = if place.length() < 5.0 { 2.0 } else { -2.0 }
    number = place + place * (lift / place.length())
    pen.line([place, number], 0.07, color)
    pen.disc(place, 0.16, color)
    pen.disc(number, 0.72, "#ffffff")
    pen.label(number, "{index + 1}", 0.82, "#ffffff", color)
  }
}
