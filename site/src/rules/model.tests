// A second account of a flight, for tests to compare with. It never leaves the station: it pushes
// the parcel along in small steps by the centrifugal and Coriolis forces that a resident would
// measure, and notes each contact as it comes. It has its own copies of the station's figures, and
// shares no formula with the game.
import ./aim { Aim }
import ./contact { Contact, Refusal }
import ./fixture { Fixture, Obstacle }
import ./resident { Person, Resident }
import ./round { Order, Round }
import ./vector { Vector }

const turn_rate = 0.6

pub data Body { position: Vector, velocity: Vector }

pub fn launch(position: Vector, aim: Aim) -> Body {
  (radians, speed) = (F64(aim.angle).to_radians(), F64(aim.speed) * 0.1)
  Body { position, velocity: Vector { x: speed * radians.sin(), y: -speed * radians.cos() } }
}

fn acceleration(body: Body) -> Vector {
  centrifugal = body.position * (turn_rate * turn_rate)
  coriolis = Vector { x: -body.velocity.y, y: body.velocity.x } * (2.0 * turn_rate)
  centrifugal + coriolis
}

// Where a body would get to, at the velocity and acceleration of `guess`.
fn Body.pushed(self, guess: Body, seconds: F64) -> Body {
  Body {
    position: @position + guess.velocity * seconds,
    velocity: @velocity + acceleration(guess) * seconds,
  }
}

// Moves on by a hundredth of a second. The forces are linear, so these four ever better guesses
// make a Runge-Kutta step, which is close enough to agree with the game to the very instant.
pub fn Body.advance(edit self) {
  var guess = self
  for part in [4.0, 3.0, 2.0, 1.0] { guess = @pushed(guess, 0.01 / part) }
  self = guess
}

fn gap(a: Vector, b: Vector) -> F64 { (a.x - b.x).hypot(a.y - b.y) }

// A skater stops 14 seconds after the throw, and stands from that very instant on.
const stopping_instant = 1400

fn is_in_reach(resident: Resident, body: Body, instant: Int) -> Bool {
  meters_skated = resident.pace * F64(min(instant, stopping_instant)) * 0.01
  angle = resident.bearing.to_radians() + meters_skated / 14.0
  hands = Vector { x: angle.sin(), y: angle.cos() } * (12.5 - resident.height)
  gap(body.position, hands) <= 1.4
}

// A skater sees the parcel's speed over the floor, less her own at the parcel's height.
fn speed_seen_by(resident: Resident, body: Body, instant: Int) -> F64 {
  pace = if instant < stopping_instant { resident.pace } else { 0.0 }
  (at, velocity) = (body.position, body.velocity)
  radius = at.x.hypot(at.y)
  along = (velocity.x * at.y - velocity.y * at.x) / radius
  down = (velocity.x * at.x + velocity.y * at.y) / radius
  down.hypot(along - pace * radius / 14.0)
}

// How far a place is from an upright rectangle, which stands on the line from a bearing to the
// axle.
fn distance_from(place: Vector, bearing: F64, bottom: F64, top: F64, half_width: F64 = 0.0) -> F64 {
  (sine, cosine) = (bearing.to_radians().sin(), bearing.to_radians().cos())
  (across, height) = (place.x * cosine - place.y * sine, 14.0 - place.x * sine - place.y * cosine)
  max(across.abs() - half_width, 0.0).hypot(height - height.clamp(bottom, top))
}

// Each distance includes the parcel's own 0.3 m.
fn obstacle_touching(place: Vector, fixtures: [Fixture]) -> Obstacle? {
  if gap(place, Vector {}) >= 13.7 { return :floor }
  for fixture in fixtures {
    match fixture {
      :tree(bearing, height, crown_radius) => {
        if distance_from(place, bearing, 0.0, height) <= 0.5 { return :tree }
        if distance_from(place, bearing, height, height) <= crown_radius + 0.3 { return :tree }
      }
      :spoke(bearing, gap_bottom, gap_top) => {
        if distance_from(place, bearing, 0.0, gap_bottom) <= 0.65 { return :spoke }
        if distance_from(place, bearing, gap_top, 14.0) <= 0.65 { return :spoke }
      }
      :tower(bearing, height) => {
        deck = height - 0.15
        if distance_from(place, bearing, 0.0, deck) <= 0.45 { return :tower }
        if distance_from(place, bearing, deck, deck, half_width: 1.1) <= 0.45 { return :tower }
      }
    }
  }

  if gap(place, Vector {}) <= 2.1 { :hub } else { none }
}

// A pass that's still going on has its place in the list of contacts.
type Log { contacts: List<Contact> = [], passes: Map<Person, Int> = Map() }

// Adds one instant of a pass, which is listed at its first instant and with its slowest speed.
fn Log.note_pass(edit self, instant: Int, person: Person, refusal: Refusal) {
  if not @passes.has(person) {
    @passes[person] = @contacts.size
    @contacts.push(Contact { instant, event: :passed(person, refusal) })
  }

  edit event = @contacts[@passes[person]].event
  if refusal is :too_fast(speed) {
    if event is :passed(_, :too_fast(slowest)) and slowest <= speed { return }
    event = :passed(person, refusal)
  }
}

pub fn contacts_of(round: Round, order: Order, aim: Aim) -> List<Contact> {
  you = Resident { person: :you, bearing: 0.0, catch_limit: 11.0 }
  everyone = round.orders.map(each => each.recipient).filter(each => each.person != :you) + [you]
  owner = order.recipient
  var body = launch(Vector { y: 12.5 }, aim), log = Log {}
  var is_warm = order.lamp is none, has_left_you = false
  for instant in 1..=2000 {
    body.advance()
    has_left_you = has_left_you or not is_in_reach(you, body, instant)
    if not is_warm and order.lamp is some(lamp) and gap(body.position, lamp) <= 1.5 {
      is_warm = true
      log.contacts.push(Contact { instant, event: :warmed })
    }

    if obstacle_touching(body.position, round.fixtures) is some(obstacle) {
      return log.contacts + [Contact { instant, event: :ended(:hit(obstacle)) }]
    }

    speed = speed_seen_by(owner, body, instant)
    if is_warm and is_in_reach(owner, body, instant) and speed <= owner.catch_limit {
      if log.passes.get(owner.person) is some(approach) { log.contacts.remove(approach) }
      return log.contacts + [Contact { instant, event: :ended(:caught) }]
    }

    if instant == 2000 { break }
    for resident in everyone {
      person = resident.person
      if not is_in_reach(resident, body, instant) or (person == :you and not has_left_you) {
        _ = log.passes.swap_remove(person)
      } else if person != owner.person {
        log.note_pass(instant, person, :not_hers)
      } else {
        log.note_pass(instant, person, if is_warm { :too_fast(speed) } else { :cold })
      }
    }
  }

  log.contacts + [Contact { instant: 2000, event: :ended(:adrift) }]
}
