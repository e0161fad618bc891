// The things that a parcel meets on its way. None of them deflects it.
import ./course { Course, Ending, Tick, seconds_at }
import ./listing {
  has_happened, is_true_pass, is_within_reach, lists_each_pass_once, lists_her_passes,
  lists_warming_once, speed_at, starts_pass,
}
import ./resident { Person, Resident }

// Why someone who could reach the parcel didn't catch it. `too_fast` has its slowest speed
// relative to her.
pub type Refusal = not_hers | cold | too_fast(F64)

pub type Event = warmed | passed(Person, Refusal) | ended(Ending)

pub data Contact { tick: Tick, event: Event }

// Everything that happens before the flight ends, in order.
pub fn contacts_before(course: Course, end: Tick, ending: Ending) -> List<Contact> {
  claim every contact in result { contact.tick <= end and contact.event is not :ended(_) }
  claim every i in 1..result.size { result[i - 1].tick <= result[i].tick }
  claim lists_each_pass_once(result, course, course.residents, end, ending)
  claim lists_warming_once(result, course, end)
  claim every contact in result { has_happened(contact, course, end, ending) }

  var contacts = List<Contact>()
  if course.warmed_at is some(tick) and tick <= end {
    contacts.push(Contact { tick, event: :warmed })
  }

  for done, resident in course.residents {
    invariant lists_each_pass_once(contacts, course, course.residents[..done], end, ending)

    contacts += passes(course, resident, end, ending)
  }

  contacts.sort_by(contact => contact.tick)
  contacts
}

fn passes(course: Course, resident: Resident, end: Tick, ending: Ending) -> List<Contact> {
  claim every contact in result { is_true_pass(contact, course, resident, end, ending) }
  claim lists_her_passes(result, course, resident, end, ending, end)

  var contacts = List<Contact>()
  for tick in 1..end {
    invariant lists_her_passes(contacts, course, resident, end, ending, tick)

    if not comes_within_reach(course, resident, tick) { continue }
    leaves_at = end_of_visit(course, resident, tick, end)
    is_recipient = resident.person == course.order.recipient.person
    prove starts_pass(course, resident, tick, end, ending)
      == not (is_recipient and leaves_at == end and ending == :caught)
    if is_recipient and leaves_at == end and ending == :caught { continue }
    refusal = if is_recipient { why_refused(course, tick, leaves_at) } else { :not_hers }
    contacts.push(Contact { tick, event: :passed(resident.person, refusal) })
  }

  contacts
}

fn comes_within_reach(course: Course, resident: Resident, tick: Int) -> Bool {
  resident.can_reach(course.line, seconds_at(tick))
    and not resident.can_reach(course.line, seconds_at(tick - 1))
}

// The first tick at which the parcel is out of her reach again, or the flight is over.
fn end_of_visit(course: Course, resident: Resident, from: Int, end: Int) -> Int {
  claim if from <= end { from <= result <= end }
  claim every tick in from..result { is_within_reach(course, resident, tick) }
  claim result == end or not is_within_reach(course, resident, result)

  for tick in from..end {
    if not resident.can_reach(course.line, seconds_at(tick)) { return tick }
  }

  end
}

fn why_refused(course: Course, from: Int, to: Int) -> Refusal {
  claim match result {
    :not_hers => false
    :cold => every tick in from..to { not course.is_warm(tick) }
    :too_fast(slowest) => any tick in from..to {
      course.is_warm(tick) and identical(speed_at(course, tick), slowest)
    }
      and every tick in from..to {
        if course.is_warm(tick) { not (speed_at(course, tick) < slowest) }
      }
  }

  var speeds = List<F64>()
  for tick in from..to {
    invariant every earlier in from..tick {
      if course.is_warm(earlier) {
        any speed in speeds { identical(speed_at(course, earlier), speed) }
      }
    }

    if course.is_warm(tick) {
      speeds.push(course.order.recipient.relative_speed(course.line, seconds_at(tick)))
    }
  }

  if speeds.min() is some(slowest) { :too_fast(slowest) } else { :cold }
}
