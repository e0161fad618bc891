// What a flight's list of contacts has to hold. Only claims use these, and they share no code with
// contact.stet, which makes the list.
import ./contact { Contact, Refusal }
import ./course { Course, Ending, seconds_at }
import ./resident { Person, Resident, reach }

pub spec fn lists_each_pass_once(
  contacts: [Contact],
  course: Course,
  residents: [Resident],
  end: Int,
  ending: Ending,
) -> Bool {
  every person: Person {
    every instant in 0..=end {
      times_listed(contacts, person, instant) == residents.count(
        resident => resident.person == person
          and starts_pass(course, resident, instant, end, ending)
      )
    }
  }
}

// The same for one resident, and for the passes that start before `until`.
pub spec fn lists_her_passes(
  contacts: [Contact],
  course: Course,
  resident: Resident,
  end: Int,
  ending: Ending,
  until: Int,
) -> Bool {
  every person: Person {
    every instant in 0..=end {
      is_due = instant < until
        and resident.person == person
        and starts_pass(course, resident, instant, end, ending)
      times_listed(contacts, person, instant) == if is_due { 1 } else { 0 }
    }
  }
}

pub spec fn lists_warming_once(contacts: [Contact], course: Course, end: Int) -> Bool {
  is_warmed = course.warmed_at is some(instant) and instant <= end
  contacts.count(contact => contact.event is :warmed) == if is_warmed { 1 } else { 0 }
}

pub spec fn has_happened(contact: Contact, course: Course, end: Int, ending: Ending) -> Bool {
  match contact.event {
    :warmed => course.warmed_at == contact.instant
    :passed(_, _) => any resident in course.residents {
      is_true_pass(contact, course, resident, end, ending)
    }
    :ended(how) => contact.instant == end and how == ending
  }
}

spec fn times_listed(contacts: [Contact], person: Person, instant: Int) -> Int {
  contacts.count(
    contact => contact.instant == instant
      and contact.event is :passed(passed, _)
      and passed == person
  )
}

pub spec fn is_true_pass(
  contact: Contact,
  course: Course,
  resident: Resident,
  end: Int,
  ending: Ending,
) -> Bool {
  contact.event is :passed(person, refusal)
    and person == resident.person
    and starts_pass(course, resident, contact.instant, end, ending)
    and is_true_reason(refusal, course, resident, contact.instant, end)
}

// A pass starts when the parcel comes within her reach, unless it then stays until she catches it.
pub spec fn starts_pass(
  course: Course,
  resident: Resident,
  instant: Int,
  end: Int,
  ending: Ending,
) -> Bool {
  0 < instant < end
    and is_within_reach(course, resident, instant)
    and not is_within_reach(course, resident, instant - 1)
    and not (ending == :caught
      and resident.person == course.order.recipient.person
      and stays_within_reach(course, resident, instant, end - 1))
}

// Whether this is why she didn't catch the parcel, in the pass that starts at `from`.
pub spec fn is_true_reason(
  refusal: Refusal,
  course: Course,
  resident: Resident,
  from: Int,
  end: Int,
) -> Bool {
  is_hers = resident.person == course.order.recipient.person
  match refusal {
    :not_hers => not is_hers
    :cold => is_hers
      and every instant in from..end { not is_offered(course, resident, from, instant) }
    :too_fast(slowest) => is_hers
      and any instant in from..end {
        is_offered(course, resident, from, instant)
          and identical(speed_at(course, instant), slowest)
      }
      and every instant in from..end {
        if is_offered(course, resident, from, instant) { not (speed_at(course, instant) < slowest) }
      }
  }
}

// Whether the pass that starts at `from` is still going on, with the lunch warm.
spec fn is_offered(course: Course, resident: Resident, from: Int, instant: Int) -> Bool {
  stays_within_reach(course, resident, from, instant) and course.is_warm(instant)
}

pub spec fn stays_within_reach(course: Course, resident: Resident, first: Int, last: Int) -> Bool {
  every instant in first..=last { is_within_reach(course, resident, instant) }
}

pub spec fn is_within_reach(course: Course, resident: Resident, instant: Int) -> Bool {
  resident.distance_to(course.line, seconds_at(instant)) <= reach
}

// The parcel's speed relative to the lunch's owner.
pub spec fn speed_at(course: Course, instant: Int) -> F64 {
  course.order.recipient.relative_speed(course.line, seconds_at(instant))
}
