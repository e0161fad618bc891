// How near a throw came to being caught, so that the player knows what to mend.
import ./course { seconds_at }
import ./flight { Flight }
import ./resident { reach }
import ./round { lamp_radius }

// The distances are in meters, and `too_fast` has the slowest speed within her reach.
pub type Shortfall = wide_of_lamp(F64) | out_of_reach(F64) | too_fast(F64)

pub fn shortfall(flight: Flight) -> Shortfall {
  course = flight.course
  if course.order.lamp is some(lamp) and not course.is_warm(flight.end) {
    nearest =
      least_over(0, flight.end, seconds => course.line.position(:inside, seconds).distance_to(lamp))
    return :wide_of_lamp(nearest - lamp_radius)
  }

  if slowest_refusal(flight) is some(speed) { return :too_fast(speed) }

  // Coming near her counts only once the lunch is warm.
  from = course.warmed_at else 0
  nearest = least_over(
    from,
    flight.end,
    seconds => course.order.recipient.distance_to(course.line, seconds),
  )
  :out_of_reach(nearest - reach)
}

fn slowest_refusal(flight: Flight) -> F64? {
  flight.contacts
    .filter_map(contact => if contact.event is :passed(_, :too_fast(speed)) {
      some(speed)
    } else {
      none
    })
    .min()
}

fn least_over(first: Int, last: Int, measure: fn(F64) -> F64) -> F64 {
  var least = F64.infinity()
  for instant in first..=last { least = min(least, measure(seconds_at(instant))) }
  least
}
