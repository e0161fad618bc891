// The things that a parcel meets on its way. None of them deflects it.
import ./course { Course, Ending, Instant, seconds_at }
import ./listing {
  has_happened, is_true_pass, is_within_reach, lists_each_pass_once, lists_her_passes,
  lists_warming_once, speed_at, starts_pass,
}
import ./resident { Person, Resident }

// Why someone who could reach the parcel didn't catch it. `too_fast` has its slowest speed
// relative to her.
pub type Refusal = not_hers | cold | too_fast(F64)

pub type Event = warmed | passed(Person, Refusal) | ended(Ending)

pub data Contact { instant: Instant, event: Event }

// Everything that happens before the flight ends, in order.
pub fn contacts_before(course: Course, end: Instant, ending: Ending) -> List<Contact> {
  claim every contact in result { contact.instant <= end and contact.event is not :ended(_) }
  claim every i in 1..result.size { result[i - 1].instant <= result[i].instant }
  claim lists_each_pass_once(result, course, course.residents, end, ending)
  claim lists_warming_once(result, course, end)
  claim every contact in result { has_happened(contact, course, end, ending) }

  var contacts = List<Contact>()
  if course.warmed_at is some(instant) and instant <= end {
    contacts.push(Contact { instant, event: :warmed })
  }

  for done, resident in course.residents {
    invariant lists_each_pass_once(contacts, course, course.residents[..done], end, ending)

    contacts += passes(course, resident, end, ending)
  }

  contacts.sort_by(contact => contact.instant)
  contacts
}

fn passes(course: Course, resident: Resident, end: Instant, ending: Ending) -> List<Contact> {
  claim every contact in result { is_true_pass(contact, course, resident, end, ending) }
  claim lists_her_passes(result, course, resident, end, ending, end)

  var contacts = List<Contact>()
  for instant in 1..end {
    invariant lists_her_passes(contacts, course, resident, end, ending, instant)

    if not comes_within_reach(course, resident, instant) { continue }
    leaves_at = end_of_visit(course, resident, instant, end)
    is_recipient = resident.person == course.order.recipient.person
    prove starts_pass(course, resident, instant, end, ending)
      == not (is_recipient and leaves_at == end and ending == :caught)
    if is_recipient and leaves_at == end and ending == :caught { continue }
    refusal = if is_recipient { why_refused(course, instant, leaves_at) } else { :not_hers }
    contacts.push(Contact { instant, event: :passed(resident.person, refusal) })
  }

  contacts
}

fn comes_within_reach(course: Course, resident: Resident, instant: Int) -> Bool {
  resident.can_reach(course.line, seconds_at(instant))
    and not resident.can_reach(course.line, seconds_at(instant - 1))
}

// The first instant at which the parcel is out of her reach again, or the flight is over.
fn end_of_visit(course: Course, resident: Resident, from: Int, end: Int) -> Int {
  claim if from <= end { from <= result <= end }
  claim every instant in from..result { is_within_reach(course, resident, instant) }
  claim result == end or not is_within_reach(course, resident, result)

  for instant in from..end {
    if not resident.can_reach(course.line, seconds_at(instant)) { return instant }
  }

  end
}

fn why_refused(course: Course, from: Int, to: Int) -> Refusal {
  claim match result {
    :not_hers => false
    :cold => every instant in from..to { not course.is_warm(instant) }
    :too_fast(slowest) => any instant in from..to {
      course.is_warm(instant) and identical(speed_at(course, instant), slowest)
    }
      and every instant in from..to {
        if course.is_warm(instant) { not (speed_at(course, instant) < slowest) }
      }
  }

  var speeds = List<F64>()
  for instant in from..to {
    invariant every earlier in from..instant {
      if course.is_warm(earlier) {
        any speed in speeds { identical(speed_at(course, earlier), speed) }
      }
    }

    if course.is_warm(instant) {
      speeds.push(course.order.recipient.relative_speed(course.line, seconds_at(instant)))
    }
  }

  if speeds.min() is some(slowest) { :too_fast(slowest) } else { :cold }
}
