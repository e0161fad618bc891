// What keeps a design from being tried or shared.
import ./design { Design }
import ./fixture { Fixture }
import ./resident { Person, Resident }
import ./round { Round, thrower }
import ./vector { Vector }

pub const longest_title = 40

// The least distances from someone's hands, in meters.
pub const room_from_people = 3.0
pub const room_from_obstacles = 0.75
pub const room_from_lamp = 6.0

// A distance that's exactly at its limit on paper may come out a hair to either side of it.
const hair = 1e-9

pub type Fault = bad_title | crowded(Person, Person) | blocked(Person, Fixture) | lamp_too_near

pub fn faults_of(design: Design) -> List<Fault> {
  claim result.is_empty() == (1 <= design.title.char_count() <= 40 and has_room(design.round([])))

  round = design.round([])
  var found = crowding(round.residents())
  for resident in round.residents() { found += blocking(resident, round.fixtures) }
  if round.orders.any(order => order.lamp is some(lamp) and is_too_near(lamp)) {
    found.push(:lamp_too_near)
  }

  if not (1 <= design.title.char_count() <= longest_title) { found.push(:bad_title) }
  found
}

spec fn has_room(round: Round) -> Bool {
  every one in round.residents() {
    every other in round.residents() {
      if Int(one.person) < Int(other.person) {
        one.hands(:inside, 0.0).distance_to(other.hands(:inside, 0.0)) >= 3.0 - 1e-9
      }
    }
      and every fixture in round.fixtures {
        every solid in fixture.solids() { solid.clearance(one.hands(:inside, 0.0)) >= 0.75 - 1e-9 }
      }
  }
    and every order in round.orders {
      if order.lamp is some(lamp) { thrower.hands(:inside, 0.0).distance_to(lamp) > 6.0 + 1e-9 }
    }
}

fn hands_of(resident: Resident) -> Vector { resident.hands(:inside, 0.0) }

fn crowding(residents: [Resident]) -> List<Fault> {
  var found = List<Fault>()
  for one in residents {
    for other in residents {
      is_apart = hands_of(one).distance_to(hands_of(other)) >= room_from_people - hair
      if Int(one.person) < Int(other.person) and not is_apart {
        found.push(:crowded(other.person, one.person))
      }
    }
  }

  found
}

fn blocking(resident: Resident, fixtures: [Fixture]) -> List<Fault> {
  fixtures
    .filter(fixture => not is_clear(hands_of(resident), fixture))
    .map(fixture => Fault.blocked(resident.person, fixture))
}

fn is_clear(hands: Vector, fixture: Fixture) -> Bool {
  fixture.solids().all(solid => solid.clearance(hands) >= room_from_obstacles - hair)
}

fn is_too_near(lamp: Vector) -> Bool {
  not (hands_of(thrower).distance_to(lamp) > room_from_lamp + hair)
}
