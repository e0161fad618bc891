import ./flight { Flight }
import ./model { Body }
import ./round { parcel_radius }

type RoundIndex = Int where 0 <= it < 12
type Offset = Int where -8 <= it <= 8

expect rounds.size == 12
expect Set.of(rounds.map(round => round.title)).size == rounds.size

test "every lunch can be delivered, even by a throw that's a little off" {
  (degrees, tenths) = (each(-1, 0, 1), each(-1, 0, 1))
  for round in rounds {
    for order in round.orders {
      expect Flight(round, order, order.solution.nudged(degrees, tenths)).is_caught()
    }
  }
}

test "nobody has two lunches in a round, and the thrower's own always needs a loop" {
  for round in rounds {
    expect Set.of(round.orders.map(order => order.recipient.person)).size == round.orders.size
    for order in round.orders {
      if order.recipient.person != :you { continue }
      expect order.lamp is some(lamp) and lamp.distance_to(Vector { y: 12.5 }) > 6.0
    }
  }
}

test "a parcel that comes back past the thrower is listed, whether or not they have a lunch" {
  for round in [rounds[0], rounds[11]] {
    flight = Flight(round, round.orders[0], Aim { angle: -38, speed: 69 })
    expect flight.contacts.map(contact => (contact.tick, contact.event))
      == [(322, :passed(:you, :not_hers)), (361, :ended(:hit(:floor)))]
  }
}

test "a lunch that goes through the lamp twice is warmed once" {
  (round, order) = (rounds[10], rounds[10].orders[0])
  flight = Flight(round, order, Aim { angle: -88, speed: 80 })
  lamp = order.lamp else panic("this round has a lamp")
  expect [14.33, 14.34].map(
    time => flight.course.line.position(:inside, time).distance_to(lamp) <= 1.5
  ) == [false, true]
  expect flight.contacts.map(contact => (contact.tick, contact.event))
    == [(468, :warmed), (1923, :ended(:caught))]
}

// Where a resident's hands are in the station, worked out without the game's own formulas.
fn hands_of(resident: Resident, seconds: F64) -> Vector {
  angle = resident.bearing.to_radians() + resident.pace / 14.0 * seconds
  Vector { x: angle.sin(), y: angle.cos() } * (12.5 - resident.height)
}

// A skater sees the parcel's speed over the floor, less her own at the parcel's height.
fn speed_seen_by(resident: Resident, body: Body) -> F64 {
  radius = body.position.length()
  along = (body.velocity.x * body.position.y - body.velocity.y * body.position.x) / radius
  down = body.velocity.inner(body.position) / radius
  down.hypot(along - resident.pace * radius / 14.0)
}

// The model drifts by under a millimeter, so it isn't asked about calls that are closer than this.
const margin = 0.002

fn expect_model_to_agree(round: Round, order: Order, aim: Aim) {
  flight = Flight(round, order, aim)
  solids = round.solids()
  var body = model.launch(Vector { y: 12.5 }, aim)
  var is_warm = order.lamp is none
  for tick in 1..=flight.end {
    body.advance()
    if order.lamp is some(lamp) and body.position.distance_to(lamp) <= 1.5 { is_warm = true }
    hands = hands_of(order.recipient, F64(tick) / 100.0)
    too_far_by = body.position.distance_to(hands) - 1.4
    too_fast_by = speed_seen_by(order.recipient, body) - order.recipient.catch_limit
    room = solids.map(solid => solid.clearance(body.position)) + [14.0 - body.position.length()]
    if tick < flight.end or flight.ending == :adrift {
      expect not is_warm or max(too_far_by, too_fast_by) > -margin
      expect room.all(clearance => clearance > parcel_radius - margin)
    } else if flight.is_caught() {
      expect is_warm and max(too_far_by, too_fast_by) < margin
    } else {
      expect room.any(clearance => clearance < parcel_radius + margin)
    }
  }
}

test "any throw ends as a resident's own physics says" (index: RoundIndex, aim: Aim) {
  for order in rounds[index].orders { expect_model_to_agree(rounds[index], order, aim) }
}

test "so does a near thing" (index: RoundIndex, degrees: Offset, tenths: Offset) {
  for order in rounds[index].orders {
    expect_model_to_agree(rounds[index], order, order.solution.nudged(degrees, tenths))
  }
}

// This one passes wide of Wen, where leaving out her own turning would misjudge its speed.
test "so does a fast throw at the edge of her reach" {
  expect_model_to_agree(rounds[3], rounds[3].orders[0], Aim { angle: -63, speed: 137 })
}
