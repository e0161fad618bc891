// One throw of one lunch, and what's true of it at each instant of its flight.
import ./aim { Aim }
import ./fixture { Obstacle, Solid }
import ./line { Line }
import ./resident { Resident, reach }
import ./round { Order, Round, lamp_radius, obstacle_at, parcel_radius, thrower }
import ./station { floor_radius }

// The fastest parcel moves under 0.17 m from one instant to the next, which is less than its own
// radius, so it can't jump over anything.
pub const instants_a_second = 100

// A parcel can hang in space for ever, so a flight is called off after twenty seconds.
pub const last_instant = 2000

// A time since the throw, in hundredths of a second. A flight is judged at each of them.
pub type Instant = Int where 0 <= it <= last_instant

pub fn seconds_at(instant: Int) -> F64 { F64(instant) / F64(instants_a_second) }

pub type Ending = caught | hit(Obstacle) | adrift

pub type Course {
  pub readonly order: Order,
  pub readonly line: Line,
  pub readonly solids: List<Solid>,
  pub readonly residents: List<Resident>,

  // The first instant at which the line is in the order's heat lamp, if it ever is.
  pub readonly warmed_at: Instant?,
}
  claim if @warmed_at is some(instant) { is_in_lamp(@order, @line, instant) }
  claim every instant in 0..=last_instant {
    if is_in_lamp(@order, @line, instant) { @warmed_at is some(first) and first <= instant }
  }

spec fn is_in_lamp(order: Order, line: Line, instant: Int) -> Bool {
  order.lamp is some(lamp)
    and line.position(:inside, seconds_at(instant)).distance_to(lamp) <= lamp_radius
}

pub fn Course.new(round: Round, order: Order, aim: Aim) -> Course {
  claim identical(result.order, order)
  claim identical(result.line, Line.thrown(thrower.hands(:inside, 0.0), aim))
  claim identical(result.solids, round.solids()) and identical(result.residents, round.residents())

  line = Line.thrown(thrower.hands(:inside, 0.0), aim)
  Course {
    order,
    line,
    solids: round.solids(),
    residents: round.residents(),
    warmed_at: first_instant_in_lamp(order, line),
  }
}

fn first_instant_in_lamp(order: Order, line: Line) -> Instant? {
  claim if result is some(instant) { is_in_lamp(order, line, instant) }
  claim every instant in 0..=last_instant {
    if is_in_lamp(order, line, instant) { result is some(first) and first <= instant }
  }

  lamp = try order.lamp
  for instant in 0..=last_instant {
    if line.position(:inside, seconds_at(instant)).distance_to(lamp) <= lamp_radius {
      return instant
    }
  }

  none
}

pub fn Course.is_warm(self, instant: Int) -> Bool {
  claim if instant <= last_instant {
    result
      == (@order.lamp is none or any earlier in 0..=instant { is_in_lamp(@order, @line, earlier) })
  }

  @order.lamp is none or (@warmed_at is some(warmed_at) and warmed_at <= instant)
}

pub fn Course.obstacle(self, instant: Int) -> Obstacle? {
  // The obstacles stand still in the station, so they meet the parcel where the residents see it.
  spec place = @line.position(:inside, seconds_at(instant))
  claim (result is none)
    == (place.length() < floor_radius - parcel_radius
      and every solid in @solids { solid.clearance(place) > parcel_radius })

  obstacle_at(@solids, @line.position(:inside, seconds_at(instant)))
}

pub fn Course.is_catchable(self, instant: Int) -> Bool {
  claim result
    == (@is_warm(instant)
      and @order.recipient.distance_to(@line, seconds_at(instant)) <= reach
      and @order.recipient.relative_speed(@line, seconds_at(instant))
        <= @order.recipient.catch_limit)

  @is_warm(instant) and @order.recipient.can_catch(@line, seconds_at(instant))
}

// Follows the parcel until something stops it. If it hits something just as it could be caught,
// the hit counts.
pub fn Course.finish(self) -> (Instant, Ending) {
  claim every instant in 0..result.0 { @obstacle(instant) is none and not @is_catchable(instant) }
  claim match result.1 {
    :caught => @is_catchable(result.0) and @obstacle(result.0) is none
    :hit(obstacle) => @obstacle(result.0) == obstacle
    :adrift => result.0 == last_instant
      and @obstacle(last_instant) is none
      and not @is_catchable(last_instant)
  }

  for instant in 0..=last_instant {
    if @obstacle(instant) is some(obstacle) { return (instant, :hit(obstacle)) }
    if @is_catchable(instant) { return (instant, :caught) }
  }

  (last_instant, :adrift)
}
