// The things that a parcel meets on its way. None of them deflects it.
import ./course { Course, Ending, Tick, seconds_at }
import ./resident { Person, Resident }

// Why someone who could reach the parcel didn't catch it. `too_fast` has its slowest speed
// relative to her.
pub type Refusal = not_hers | cold | too_fast(F64)

pub type Event = warmed | passed(Person, Refusal) | ended(Ending)

pub data Contact { tick: Tick, event: Event }

// Everything that happens before the flight ends, in order.
pub fn contacts_before(
  course: Course,
  residents: [Resident],
  end: Tick,
  ending: Ending,
) -> List<Contact> {
  claim every contact in result { contact.tick <= end and contact.event is not :ended(_) }
  claim every i in 1..result.size { result[i - 1].tick <= result[i].tick }

  var contacts = List<Contact>()
  if course.warmed_at is some(tick) and tick <= end {
    contacts.push(Contact { tick, event: :warmed })
  }

  for resident in residents {
    for tick in 1..end {
      if not comes_within_reach(course, resident, tick) { continue }
      leaves_at = end_of_visit(course, resident, tick, end)
      is_recipient = resident.person == course.order.recipient.person
      if is_recipient and leaves_at == end and ending == :caught { continue }
      refusal = if is_recipient { why_refused(course, tick, leaves_at) } else { :not_hers }
      contacts.push(Contact { tick, event: :passed(resident.person, refusal) })
    }
  }

  contacts.sort_by(contact => contact.tick)
  contacts
}

fn comes_within_reach(course: Course, resident: Resident, tick: Int) -> Bool {
  resident.can_reach(course.line, seconds_at(tick))
    and not resident.can_reach(course.line, seconds_at(tick - 1))
}

// The first tick at which the parcel is out of her reach again, or the flight is over.
fn end_of_visit(course: Course, resident: Resident, from: Int, end: Int) -> Int {
  for tick in from..end {
    if not resident.can_reach(course.line, seconds_at(tick)) { return tick }
  }

  end
}

fn why_refused(course: Course, from: Int, to: Int) -> Refusal {
  var speeds = List<F64>()
  for tick in from..to {
    if course.is_warm(tick) {
      speeds.push(course.order.recipient.relative_speed(course.line, seconds_at(tick)))
    }
  }

  if speeds.min() is some(slowest) { :too_fast(slowest) } else { :cold }
}
