// The people who live on the ring, and what it takes for one of them to catch a parcel.
import json { Json }
import ./line { Line, Viewpoint }
import ./station { circling_velocity, floor_radius, spin, spot }
import ./vector { Vector }

pub const hand_height = 1.5

// How far from her hands someone can take hold of a parcel, in meters.
pub const reach = 1.4

pub table Person | title: Str {
  you            | "You"
  mina           | "Mina"
  odile          | "Odile"
  priya          | "Priya"
  wen            | "Wen"
  zora           | "Zora"
  juno           | "Juno"
}

pub Person is Json

pub data Resident {
  person: Person,
  bearing: F64,

  // The fastest parcel that she can hold, in meters a second as she sees it.
  catch_limit: F64,

  // The height of what she stands on.
  height: F64 = 0.0,

  // A skater sets off along the floor at each throw, at this many meters a second to the right.
  pace: F64 = 0.0,

  // From this many seconds after the throw, she stands where she has got to.
  stops_at: F64 = F64.infinity(),
}

pub fn Resident.is_skating(self, seconds: F64) -> Bool { @pace != 0.0 and seconds < @stops_at }

// How fast she's going round the ring by her own efforts, in radians a second.
fn Resident.lap_rate(self, seconds: F64) -> F64 {
  if @is_skating(seconds) { @pace / floor_radius } else { 0.0 }
}

// How far round the ring she has skated, in radians.
pub fn Resident.skated(self, seconds: F64) -> F64 { @pace / floor_radius * min(seconds, @stops_at) }

// Where her hands are, this long after a throw.
pub fn Resident.hands(self, viewpoint: Viewpoint, seconds: F64) -> Vector {
  turn = viewpoint.station_turn(seconds) + @skated(seconds)
  spot(@bearing, @height + hand_height).turned(turn)
}

pub fn Resident.distance_to(self, line: Line, seconds: F64) -> F64 {
  line.position(:outside, seconds).distance_to(@hands(:outside, seconds))
}

// The parcel's speed as she sees it. The station and her skates carry her round the axle, and turn
// her as they do, so she'd see a parcel as still if it circled the axle at the same rate.
pub fn Resident.relative_speed(self, line: Line, seconds: F64) -> F64 {
  keeping_pace = circling_velocity(line.position(:outside, seconds), spin + @lap_rate(seconds))
  (line.velocity - keeping_pace).length()
}

// Once she has stopped, she stays put, and sees a parcel's speed as anyone who stands does.
pub proof fn stands_once_stopped(skater: Resident, stander: Resident, line: Line, seconds: F64) {
  require 0.0 < skater.stops_at <= seconds, stander.pace == 0.0

  claim identical(skater.hands(:inside, seconds), skater.hands(:inside, skater.stops_at))
  claim identical(skater.relative_speed(line, seconds), stander.relative_speed(line, seconds))
}

pub fn Resident.can_reach(self, line: Line, seconds: F64) -> Bool {
  @distance_to(line, seconds) <= reach
}

pub fn Resident.can_catch(self, line: Line, seconds: F64) -> Bool {
  @can_reach(line, seconds) and @relative_speed(line, seconds) <= @catch_limit
}
