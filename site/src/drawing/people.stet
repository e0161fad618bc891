// Draws the residents. Each has a color, which her parcel, its trail and her order share.
import ../rules/resident { Person, Resident, hand_height, reach }
import ../rules/round { lamp_radius }
import ../rules/station { spot }
import ../rules/vector { Vector }
import ./camera { Camera }
import ./pen { Pen, point }

pub const ink = "#1b2145"

pub table color_of(person: Person) -> Literal {
  :you   => "#d9481c"
  :mina  => "#d62f6c"
  :odile => "#8347d6"
  :priya => "#0a8578"
  :wen   => "#2468dc"
  :zora  => "#a86400"
  :juno  => "#b82fb8"
}

table skin_and_hair(person: Person) -> (Str, Str) {
  :you   => ("#e0a878", "#d9481c")
  :mina  => ("#f3c9a2", "#35263a")
  :odile => ("#f0c6b0", "#9ea3b8")
  :priya => ("#b97a4e", "#1f1a2b")
  :wen   => ("#efc591", "#23202e")
  :zora  => ("#8a5636", "#2a1a18")
  :juno  => ("#f6d0b5", "#e0762a")
}

pub type Pose = waiting | reaching | fed

// Where she has got to along the floor, in degrees.
fn bearing_at(resident: Resident, seconds: F64) -> F64 {
  resident.bearing + resident.skated(seconds).to_degrees()
}

pub fn draw_resident(pen: Pen, resident: Resident, seconds: F64, pose: Pose) {
  color = color_of(resident.person)
  pen.standing(bearing_at(resident, seconds), resident.height, () => {
    for side in [-1.0, 1.0] {
      pen.line([point(0.15 * side, -0.9), point(0.2 * side, -0.12)], 0.24, ink)
      pen.line([point(0.28 * side, -1.55), hand(pose, side)], 0.2, color)
    }

    if resident.pace != 0.0 { draw_skateboard(pen, color) }
    if resident.is_skating(seconds) { draw_heading(pen, resident.pace.sign(), color) }
    pen.box(point(0.0, -1.25), 0.72, 0.95, color, rounding: 0.28)
    draw_head(pen, resident.person, pose)
    if pose == :fed { draw_parcel(pen, point(0.0, -1.15), resident.person) }
    for side in [-1.0, 1.0] {
      pen.disc(hand(pose, side), 0.13, skin_and_hair(resident.person).0)
    }
  })
}

fn hand(pose: Pose, side: F64) -> Vector {
  match pose {
    :waiting => point(0.5 * side, -0.95)
    :reaching => point(0.8 * side, -2.0)
    :fed => point(0.42 * side, -1.1)
  }
}

fn draw_head(pen: Pen, person: Person, pose: Pose) {
  (skin, hair) = skin_and_hair(person)
  match person {
    :odile | :priya => pen.disc(point(0.0, -2.65), 0.22, hair)
    :mina | :juno => for x in [-0.48, 0.48] { pen.disc(point(x, -2.15), 0.2, hair) }
    :zora => pen.disc(point(0.0, -2.28), 0.58, hair)
    :wen => pen.box(point(0.0, -2.08), 0.98, 0.7, hair, rounding: 0.2)
    :you => pen.line([point(0.0, -2.36), point(0.65, -2.36)], 0.14, hair)
  }

  pen.disc(point(0.0, -2.17), 0.47, hair)
  pen.disc(point(0.0, -2.03), 0.38, skin)
  for x in [-0.14, 0.14] { pen.disc(point(x, -2.08), 0.05, ink) }
  if pose == :fed {
    pen.line([point(-0.13, -1.9), point(0.0, -1.83), point(0.13, -1.9)], 0.06, ink)
  }
}

fn draw_skateboard(pen: Pen, color: Str) {
  pen.line([point(-0.65, -0.2), point(0.65, -0.2)], 0.16, color)
  for x in [-0.42, 0.42] { pen.disc(point(x, -0.08), 0.12, ink) }
}

// The arrow shows which way she'll go.
fn draw_heading(pen: Pen, direction: F64, color: Str) {
  for x in [1.7, 2.1] {
    tip = point(x * direction, -0.75)
    back = point(-0.25 * direction, 0.0)
    pen.line([tip + back + point(0.0, -0.25), tip, tip + back + point(0.0, 0.25)], 0.12, color)
  }
}

// A lunch box, knotted in a cloth of its owner's color.
pub fn draw_parcel(pen: Pen, center: Vector, owner: Person) {
  color = color_of(owner)
  pen.box(center, 0.84, 0.76, "#ffffff", rounding: 0.24)
  pen.box(center, 0.66, 0.58, color, rounding: 0.16)
  for x in [-0.15, 0.15] { pen.disc(center + point(x, -0.42), 0.14, color) }
}

pub fn draw_reach(pen: Pen, resident: Resident, seconds: F64) {
  hands = spot(bearing_at(resident, seconds), resident.height + hand_height)
  pen.disc(hands, reach, "rgb(255 255 255 / 0.7)")
  pen.circle(hands, reach, 0.08, color_of(resident.person), dashes: [0.2, 0.24])
}

pub fn draw_lamp(pen: Pen, center: Vector) {
  pen.disc(center, lamp_radius, "rgb(255 140 40 / 0.25)")
  pen.circle(center, lamp_radius, 0.16, "#f07818", dashes: [0.45, 0.335])
  for x in [-0.45, 0.0, 0.45] {
    wave = [0.5, 0.25, 0.0, -0.25, -0.5].map(y => center + point(x + 0.1 * (y * 6.3).sin(), y))
    pen.line(wave, 0.11, "#f07818")
  }
}

// A tag stays upright, on the hull under her feet.
pub fn draw_name_tag(pen: Pen, camera: Camera, resident: Resident) {
  center = spot(bearing_at(resident, camera.seconds), -1.4).turned(camera.station_turn())
  pen.label(center, resident.person.title, 0.88, "#ffffff", color_of(resident.person))
}
