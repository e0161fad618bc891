import ./contact { Contact }
import ./course { last_instant, seconds_at }
import ./design { Design }
import ./faults { faults_of }
import ./flight { Flight }
import ./model
import ./samples { skim, solution_of }

type RoundIndex = Int where 0 <= it < 12
type Offset = Int where -8 <= it <= 8

expect rounds.size == 12
expect Set.of(rounds.map(round => round.title)).size == rounds.size

test "every lunch can be delivered, even by a throw that's a little off" {
  (degrees, tenths) = (each(-1, 0, 1), each(-1, 0, 1))
  for round in rounds {
    for order in round.orders {
      expect Flight(round, order, solution_of(order).nudged(degrees, tenths)).is_caught()
    }
  }
}

test "nobody has two lunches in a round, and the thrower's own always needs a loop" {
  for round in rounds {
    expect Set.of(round.orders.map(order => order.recipient.person)).size == round.orders.size
    for order in round.orders {
      if order.recipient.person != :you { continue }
      expect order.lamp is some(lamp) and lamp.distance_to(Vector { y: 12.5 }) > 6.0
    }
  }
}

// This is half the length of a skateboard, and more than half the width of anyone.
const elbow_room = 0.75

test "nobody is ever in an obstacle or in anyone else, however long a flight lasts" {
  for round in rounds {
    for instant in 0..=last_instant {
      places = round.residents().map(resident => resident.hands(:inside, seconds_at(instant)))
      for index, place in places {
        expect round.solids().filter(solid => solid.clearance(place) < elbow_room) == []
        expect places[..index].all(other => other.distance_to(place) > 2.0 * elbow_room)
      }
    }
  }
}

test "a parcel that comes back past the thrower is listed, whether or not they have a lunch" {
  for round in [rounds[0], rounds[11]] {
    flight = Flight(round, round.orders[0], Aim { angle: -38, speed: 69 })
    expect flight.contacts.map(contact => (contact.instant, contact.event))
      == [(322, :passed(:you, :not_hers)), (361, :ended(:hit(:floor)))]
  }
}

test "a lunch that goes through the lamp twice is warmed once" {
  (round, order) = (rounds[10], rounds[10].orders[0])
  flight = Flight(round, order, Aim { angle: -88, speed: 80 })
  lamp = order.lamp else panic("this round has a lamp")
  expect [14.33, 14.34].map(
    time => flight.course.line.position(:inside, time).distance_to(lamp) <= 1.5
  ) == [false, true]
  expect flight.contacts.map(contact => (contact.instant, contact.event))
    == [(468, :warmed), (1923, :ended(:caught))]
}

// The model's speeds drift by far less than this.
const speed_margin = 1e-6

fn is_same_contact(real: Contact, modeled: Contact) -> Bool {
  if real.event is :passed(person, :too_fast(speed))
      and modeled.event is :passed(modeled_person, :too_fast(modeled_speed)) {
    return real.instant == modeled.instant
      and person == modeled_person
      and speed.is_near(modeled_speed, speed_margin)
  }

  real == modeled
}

fn expect_model_to_agree(round: Round, order: Order, aim: Aim) {
  (real, modeled) = (Flight(round, order, aim).contacts, model.contacts_of(round, order, aim))
  expect real.map(contact => contact.instant) == modeled.map(contact => contact.instant)
  for index, contact in real { expect is_same_contact(contact, modeled[index]) }
}

test "any throw has the contacts that a resident's own physics says" (index: RoundIndex, aim: Aim) {
  for order in rounds[index].orders { expect_model_to_agree(rounds[index], order, aim) }
}

test "a throw that's close to a lunch's solution has the contacts that a resident's own physics says" (
  index: RoundIndex,
  degrees: Offset,
  tenths: Offset,
) {
  for order in rounds[index].orders {
    expect_model_to_agree(rounds[index], order, solution_of(order).nudged(degrees, tenths))
  }
}

test "any throw in a homemade round has the contacts that a resident's own physics says" (
  design: Design,
  aim: Aim,
) {
  if not faults_of(Design { ..design, title: "Sample" }).is_empty() { return }
  round = design.trial()
  for order in round.orders {
    for each_aim in [aim, skim] { expect_model_to_agree(round, order, each_aim) }
  }
}

// This one passes wide of Wen, where leaving out her own turning would misjudge its speed.
test "a fast throw at the edge of Wen's reach has the contacts that a resident's own physics says" {
  expect_model_to_agree(rounds[3], rounds[3].orders[0], Aim { angle: -63, speed: 137 })
}

// There are few enough aims to try them all, which takes about a minute. The tests above are
// quicker to name an aim that fails.
test "every aim with every lunch has the contacts that a resident's own physics says" {
  set_time_limit(10m)
  round = rounds[each(0..12)]
  for angle in -90..=90 {
    for speed in 10..=160 {
      for order in round.orders { expect_model_to_agree(round, order, Aim { angle, speed }) }
    }
  }
}

test "a parcel that's too fast is listed at its slowest within her reach" {
  // It comes within Odile's reach at 7.21 m/s, and has sped up to over 7.7 m/s when it lands.
  (round, order, aim) = (rounds[2], rounds[2].orders[0], Aim { angle: -55, speed: 70 })
  expect Flight(round, order, aim).contacts[0].event is :passed(:odile, :too_fast(speed))
    and speed.round_to(2) == 7.21
}
