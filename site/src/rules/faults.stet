// What keeps a design from being tried or shared.
import ./design { Design }
import ./fixture { Fixture }
import ./resident { Person, Resident }
import ./round { Round, thrower }
import ./vector { Vector }

pub const longest_title = 40

// The least distances from someone's hands, in meters.
pub const room_from_people = 3.0
pub const room_from_obstacles = 0.75
pub const room_from_lamp = 6.0

// A distance that's exactly at its limit on paper may come out a hair to either side of it.
const hair = 1e-9

pub type Fault = bad_title | crowded(Person, Person) | blocked(Person, Fixture) | lamp_too_near

pub fn faults_of(design: Design) -> List<Fault> {
  claim result.is_empty() == (1 <= design.title.char_count() <= 40 and has_room(design.trial()))

  round = design.trial()
  var found = crowding(round.residents()) + blocking(round.residents(), round.fixtures)
  if round.orders.any(order => order.lamp is some(lamp) and is_too_near(lamp)) {
    found.push(:lamp_too_near)
  }

  if not (1 <= design.title.char_count() <= longest_title) { found.push(:bad_title) }
  found
}

spec fn has_room(round: Round) -> Bool {
  every one in round.residents() { is_apart_from(one, round.residents()) }
    and every one in round.residents() { is_clear_of(one, round.fixtures) }
    and every order in round.orders {
      if order.lamp is some(lamp) { thrower.hands(:inside, 0.0).distance_to(lamp) > 6.0 + 1e-9 }
    }
}

// Each pair is measured once, from the one who comes first.
spec fn is_apart_from(one: Resident, others: [Resident]) -> Bool {
  every other in others {
    if Int(one.person) < Int(other.person) {
      one.hands(:inside, 0.0).distance_to(other.hands(:inside, 0.0)) >= 3.0 - 1e-9
    }
  }
}

spec fn is_clear_of(one: Resident, fixtures: [Fixture]) -> Bool {
  every fixture in fixtures {
    every solid in fixture.solids() { solid.clearance(one.hands(:inside, 0.0)) >= 0.75 - 1e-9 }
  }
}

fn hands_of(resident: Resident) -> Vector { resident.hands(:inside, 0.0) }

fn crowding(residents: [Resident]) -> List<Fault> {
  claim result.is_empty() == every one in residents { is_apart_from(one, residents) }

  var found = List<Fault>()
  for done, one in residents {
    invariant found.is_empty()
      == every earlier in residents[..done] { is_apart_from(earlier, residents) }

    found += residents
      .filter(other => Int(one.person) < Int(other.person) and not are_apart(one, other))
      .map(other => Fault.crowded(other.person, one.person))
  }

  found
}

fn are_apart(one: Resident, other: Resident) -> Bool {
  hands_of(one).distance_to(hands_of(other)) >= room_from_people - hair
}

fn blocking(residents: [Resident], fixtures: [Fixture]) -> List<Fault> {
  claim result.is_empty() == every one in residents { is_clear_of(one, fixtures) }

  var found = List<Fault>()
  for done, one in residents {
    invariant found.is_empty()
      == every earlier in residents[..done] { is_clear_of(earlier, fixtures) }

    found += fixtures
      .filter(fixture => not is_clear(hands_of(one), fixture))
      .map(fixture => Fault.blocked(one.person, fixture))
  }

  found
}

fn is_clear(hands: Vector, fixture: Fixture) -> Bool {
  fixture.solids().all(solid => solid.clearance(hands) >= room_from_obstacles - hair)
}

fn is_too_near(lamp: Vector) -> Bool {
  not (hands_of(thrower).distance_to(lamp) > room_from_lamp + hair)
}
