// One throw of one lunch, and what's true of it at each tick of its flight.
import ./aim { Aim }
import ./fixture { Obstacle, Solid }
import ./line { Line }
import ./resident { Resident, reach }
import ./round { Order, Round, lamp_radius, obstacle_at, parcel_radius, thrower }
import ./station { floor_radius }

// The fastest parcel moves under 0.17 m in a tick, which is less than its own radius, so it can't
// jump over anything.
pub const ticks_a_second = 100

// A parcel can hang in space for ever, so a flight is called off after twenty seconds.
pub const last_tick = 2000

pub type Tick = Int where 0 <= it <= last_tick

pub fn seconds_at(tick: Int) -> F64 { F64(tick) / F64(ticks_a_second) }

pub type Ending = caught | hit(Obstacle) | adrift

pub type Course {
  pub readonly order: Order,
  pub readonly line: Line,
  pub readonly solids: List<Solid>,
  pub readonly residents: List<Resident>,

  // The first tick at which the line is in the order's heat lamp, if it ever is.
  pub readonly warmed_at: Tick?,
}
  claim if @warmed_at is some(tick) { is_in_lamp(@order, @line, tick) }
  claim every tick in 0..=last_tick {
    if is_in_lamp(@order, @line, tick) { @warmed_at is some(first) and first <= tick }
  }

spec fn is_in_lamp(order: Order, line: Line, tick: Int) -> Bool {
  order.lamp is some(lamp)
    and line.position(:inside, seconds_at(tick)).distance_to(lamp) <= lamp_radius
}

pub fn Course.new(round: Round, order: Order, aim: Aim) -> Course {
  claim identical(result.order, order)
  claim identical(result.line, Line.thrown(thrower.hands(:inside, 0.0), aim))
  claim identical(result.solids, round.solids()) and identical(result.residents, round.residents())

  line = Line.thrown(thrower.hands(:inside, 0.0), aim)
  Course {
    order,
    line,
    solids: round.solids(),
    residents: round.residents(),
    warmed_at: first_tick_in_lamp(order, line),
  }
}

fn first_tick_in_lamp(order: Order, line: Line) -> Tick? {
  claim if result is some(tick) { is_in_lamp(order, line, tick) }
  claim every tick in 0..=last_tick {
    if is_in_lamp(order, line, tick) { result is some(first) and first <= tick }
  }

  lamp = try order.lamp
  for tick in 0..=last_tick {
    if line.position(:inside, seconds_at(tick)).distance_to(lamp) <= lamp_radius { return tick }
  }

  none
}

pub fn Course.is_warm(self, tick: Int) -> Bool {
  claim if tick <= last_tick {
    result
      == (@order.lamp is none or any earlier in 0..=tick { is_in_lamp(@order, @line, earlier) })
  }

  @order.lamp is none or (@warmed_at is some(warmed_at) and warmed_at <= tick)
}

pub fn Course.obstacle(self, tick: Int) -> Obstacle? {
  // The obstacles stand still in the station, so they meet the parcel where the residents see it.
  spec place = @line.position(:inside, seconds_at(tick))
  claim (result is none)
    == (place.length() < floor_radius - parcel_radius
      and every solid in @solids { solid.clearance(place) > parcel_radius })

  obstacle_at(@solids, @line.position(:inside, seconds_at(tick)))
}

pub fn Course.is_catchable(self, tick: Int) -> Bool {
  claim result
    == (@is_warm(tick)
      and @order.recipient.distance_to(@line, seconds_at(tick)) <= reach
      and @order.recipient.relative_speed(@line, seconds_at(tick)) <= @order.recipient.catch_limit)

  @is_warm(tick) and @order.recipient.can_catch(@line, seconds_at(tick))
}

// Follows the parcel until something stops it. If it hits something just as it could be caught,
// the hit counts.
pub fn Course.finish(self) -> (Tick, Ending) {
  claim every tick in 0..result.0 { @obstacle(tick) is none and not @is_catchable(tick) }
  claim match result.1 {
    :caught => @is_catchable(result.0) and @obstacle(result.0) is none
    :hit(obstacle) => @obstacle(result.0) == obstacle
    :adrift =>
      result.0 == last_tick and @obstacle(last_tick) is none and not @is_catchable(last_tick)
  }

  for tick in 0..=last_tick {
    if @obstacle(tick) is some(obstacle) { return (tick, :hit(obstacle)) }
    if @is_catchable(tick) { return (tick, :caught) }
  }

  (last_tick, :adrift)
}
