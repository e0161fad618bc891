// A whole flight, worked out once at the throw. Both views play back this one record, and it knows
// nothing of which view is asking, so they can't disagree about what happened.
import ./aim { Aim }
import ./contact { Contact, contacts_before }
import ./course { Course, Ending, Instant, last_instant, seconds_at }
import ./listing { has_happened, lists_each_pass_once, lists_warming_once }
import ./resident { reach }
import ./round { Order, Round }

pub type Flight {
  pub readonly aim: Aim,
  pub readonly course: Course,
  pub readonly end: Instant,
  pub readonly ending: Ending,
  pub readonly contacts: List<Contact>,
}
  // A parcel is caught only within her reach, and slowly enough relative to her.
  claim if @ending == :caught {
    @course.order.recipient.distance_to(@course.line, seconds_at(@end)) <= reach
      and @course.order.recipient.relative_speed(@course.line, seconds_at(@end))
        <= @course.order.recipient.catch_limit
  }
  // A cold lunch isn't caught.
  claim if @ending == :caught { @course.is_warm(@end) }
  // It never flies on through an obstacle, or past a catch that she could have made.
  claim every instant in 0..@end {
    @course.obstacle(instant) is none and not @course.is_catchable(instant)
  }
  // It ends in a crash only if it's touching that obstacle, and adrift only when time is up.
  claim match @ending {
    :caught => @course.obstacle(@end) is none
    :hit(obstacle) => @course.obstacle(@end) == obstacle
    :adrift =>
      @end == last_instant and @course.obstacle(@end) is none and not @course.is_catchable(@end)
  }
  // The contacts are in order of time, and the ending is the last of them and no other.
  claim every i in 1..@contacts.size { @contacts[i - 1].instant <= @contacts[i].instant }
  claim @contacts.last() is some(last)
    and last.instant == @end
    and last.event is :ended(ending)
    and ending == @ending
  claim every i in 0..@contacts.size - 1 { @contacts[i].event is not :ended(_) }
  // Every pass is listed just once, and so is the lunch's warming.
  claim lists_each_pass_once(@contacts, @course, @course.residents, @end, @ending)
  claim lists_warming_once(@contacts, @course, @end)
  // Nothing else is, and each pass gives the true reason why it wasn't a catch.
  claim every contact in @contacts { has_happened(contact, @course, @end, @ending) }

pub fn Flight.new(round: Round, order: Order, aim: Aim) -> Flight {
  claim identical(result.course.order, order)
  claim result.aim == aim and identical(result.course, Course(round, order, aim))

  course = Course(round, order, aim)
  (end, ending) = course.finish()
  var contacts = contacts_before(course, end, ending)
  contacts.push(Contact { instant: end, event: :ended(ending) })
  Flight { aim, course, end, ending, contacts }
}

// Nobody is told that a throw was too fast, at a speed that she can catch.
pub proof fn too_fast_is_over_her_limit(flight: Flight, contact: Contact) {
  spec owner = flight.course.order.recipient

  require every resident in flight.course.residents {
    if resident.person == owner.person { identical(resident, owner) }
  }

  require any listed in flight.contacts { identical(listed, contact) }

  claim if contact.event is :passed(person, :too_fast(speed)) {
    person == owner.person and not (speed <= owner.catch_limit)
  }
}

// Whether a parcel is caught depends only on its line, the obstacles, its owner and its lamp.
pub proof fn is_caught_alike(one: Flight, other: Flight) {
  require identical(one.course.line, other.course.line)
  require identical(one.course.solids, other.course.solids)
  require identical(one.course.order.recipient, other.course.order.recipient)
  require identical(one.course.order.lamp, other.course.order.lamp)

  claim one.is_caught() == other.is_caught()

  prove every instant in 0..=last_instant {
    one.course.is_warm(instant) == other.course.is_warm(instant)
  }
}

pub fn Flight.is_caught(self) -> Bool { @ending == :caught }

pub fn Flight.duration(self) -> F64 { seconds_at(@end) }

// The contacts that have happened this long after the throw. None is skipped or out of turn.
pub fn Flight.contacts_by(self, seconds: F64) -> List<Contact> {
  claim result.size <= @contacts.size and identical(result[..], @contacts[..result.size])
  claim every contact in result { not (seconds_at(contact.instant) > seconds) }
  claim result.size == @contacts.size or seconds_at(@contacts[result.size].instant) > seconds

  count = @contacts.find_where(contact => seconds_at(contact.instant) > seconds) else @contacts.size
  @contacts[..count]
}
