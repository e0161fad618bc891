// The people who live on the ring, and what it takes for one of them to catch a parcel.
import ./line { Line, Viewpoint }
import ./station { circling_velocity, floor_radius, spin, spot }
import ./vector { Vector }

pub const hand_height = 1.5

// How far from her hands someone can take hold of a parcel, in meters.
pub const reach = 1.4

pub table Person | title: Str {
  you            | "You"
  mina           | "Mina"
  odile          | "Odile"
  priya          | "Priya"
  wen            | "Wen"
  zora           | "Zora"
  juno           | "Juno"
}

pub data Resident {
  person: Person,
  bearing: F64,

  // The fastest parcel that she can hold, in meters a second as she sees it.
  catch_limit: F64,

  // The height of what she stands on.
  height: F64 = 0.0,

  // A skater sets off along the floor at each throw, at this many meters a second to the right.
  pace: F64 = 0.0,
}

// How fast she goes round the ring by her own efforts, in radians a second.
pub fn Resident.lap_rate(self) -> F64 { @pace / floor_radius }

// Where her hands are, this long after a throw.
pub fn Resident.hands(self, viewpoint: Viewpoint, seconds: F64) -> Vector {
  turn = viewpoint.station_turn(seconds) + @lap_rate() * seconds
  spot(@bearing, @height + hand_height).turned(turn)
}

pub fn Resident.distance_to(self, line: Line, seconds: F64) -> F64 {
  line.position(:outside, seconds).distance_to(@hands(:outside, seconds))
}

// The parcel's speed as she sees it. The station and her skates carry her round the axle, and turn
// her as they do, so she'd see a parcel as still if it circled the axle at the same rate.
pub fn Resident.relative_speed(self, line: Line, seconds: F64) -> F64 {
  keeping_pace = circling_velocity(line.position(:outside, seconds), spin + @lap_rate())
  (line.velocity - keeping_pace).length()
}

pub fn Resident.can_reach(self, line: Line, seconds: F64) -> Bool {
  @distance_to(line, seconds) <= reach
}

pub fn Resident.can_catch(self, line: Line, seconds: F64) -> Bool {
  @can_reach(line, seconds) and @relative_speed(line, seconds) <= @catch_limit
}
