// These read the numbers off both pictures, at places worked out by hand in meters from the axle.
import random
import test_tabs { BrowserTab, css, wait }
import ../rules/aim { Aim }
import ../rules/design { Design, Lunch }
import ../rules/draft { Draft }
import ../rules/faults { faults_of }
import ../rules/line { Viewpoint }
import ../rules/resident { Person }
import ../rules/rounds { rounds }
import ../rules/samples { four_contacts, queue, skim, soup_for }
import ../testing/colors { colors_in, is_like, is_painted }
import ../testing/drafting { open_draft, store_draft }
import ../testing/opening { open_round, screens }
import ../testing/reading { contact_lines }
import ../testing/throwing { throw_at_once, wind_to }
import ./digits { digit_at, digit_height, two_digits_at }

with test_tabs

// The fine screen makes the numbers large enough to read. The phone is tall enough for its inside
// view to be the full 370 pixels wide.
fn open_sharp(name: Str, is_phone: Bool = false) -> BrowserTab {
  tab = open_round(name: name)
  if is_phone {
    tab.resize(390, 900, pixel_ratio: 4.0)
  } else {
    tab.resize(1360, 800, pixel_ratio: 2.0)
  }

  tab.set_frame_rate(2)
  tab
}

fn numbers(tab: BrowserTab, view: Str, places: [(F64, F64)], side: F64 = 0.8) -> List<Int?> {
  wait(600ms)
  places.map(((x, y)) => digit_at(tab, view, x, y, side: side))
}

// At 79° left and 9.1 m/s, a salad leaves (0, 12.5) at (-1.433, -1.736) m/s. It passes Zora, you
// and Odile at 6.19, 7.73 and 9.22 s, and lands at 9.24 s. Each number is 2 m nearer to the axle
// than its contact, apart from the last, which stands 3.5 m off to clear the third.
const inside_badges = [(6.55, 2.59), (-0.08, 9.11), (-10.29, 5.51), (-9.06, 4.69)]
const outside_badges = [(-6.91, 1.36), (-9.08, -0.76), (-11.28, -3.0), (-9.86, -2.64)]

// On a phone the discs' radii are 0.97 m and 1.98 m, so the numbers stand further off. From outside
// the last three swing aside, by 30, 60 and 90 degrees.
const phone_inside_badges = [(6.31, 2.5), (-0.08, 8.87), (-10.07, 5.39), (-8.4, 4.35)]
const phone_outside_badges = [(-5.67, 1.12), (-8.13, -2.31), (-10.91, -5.82), (-14.08, -0.4)]

test "both pictures number every contact as the list does, on a desktop and on a phone" {
  set_time_limit(3m)
  is_phone = each(false, true)
  tab = open_sharp("Round 12: Rush hour", is_phone: is_phone)
  throw_at_once(tab, four_contacts)
  expect contact_lines(tab) == [
    "1 Passed Zora, who didn't order it 6.19 s",
    "2 Passed you, who didn't order it 7.73 s",
    "3 Too fast for Odile, at 9.7 m/s 9.22 s",
    "4 Hit the floor 9.24 s",
  ]

  if is_phone {
    expect numbers(tab, "inside", phone_inside_badges, side: 1.07) == [1, 2, 3, 4]
    expect numbers(tab, "outside", phone_outside_badges, side: 2.2) == [1, 2, 3, 4]
  } else {
    expect numbers(tab, "inside", inside_badges) == [1, 2, 3, 4]
    expect numbers(tab, "outside", outside_badges) == [1, 2, 3, 4]
  }
}

test "a number appears in both pictures at the moment of its contact" {
  set_time_limit(3m)
  tab = open_sharp("Round 12: Rush hour")
  throw_at_once(tab, four_contacts)
  wind_to(tab, 772)
  expect numbers(tab, "inside", inside_badges[..2]) == [1, none]
  expect numbers(tab, "outside", outside_badges[..2]) == [1, none]
  wind_to(tab, 773)
  expect numbers(tab, "inside", inside_badges[1..3]) == [2, none]
  expect numbers(tab, "outside", outside_badges[1..3]) == [2, none]
}

test "from outside, the numbers turn with the place where the throw began" {
  set_time_limit(3m)
  tab = open_sharp("Round 12: Rush hour")
  throw_at_once(tab, four_contacts)

  // A second after the first throw, the station has turned 0.6 radians.
  wind_to(tab, 100)
  throw_at_once(tab, four_contacts)
  expect numbers(tab, "outside", [(-4.93, 5.03), (-9.63, 3.39)]) == [1, 4]
  expect numbers(tab, "inside", [inside_badges[0], inside_badges[3]]) == [1, 4]
}

test "a parcel that hangs still in space has its numbers in a row, each in its contact's color" {
  set_time_limit(3m)
  tab = open_sharp("Round 11: Stand still")
  throw_at_once(tab, skim)
  expect numbers(tab, "outside", [(0.0, 10.5), (0.0, 9.0)]) == [1, 2]
  expect numbers(tab, "inside", [(-0.86, -10.47), (1.14, 10.44)]) == [1, 2]

  orange = (194, 87, 10)
  green = (21, 128, 61)
  expect is_painted(tab, "outside", 0.45, 10.5, orange)
    and is_painted(tab, "outside", 0.45, 9.0, green)
  expect is_painted(tab, "inside", -0.41, -10.47, orange)
    and is_painted(tab, "inside", 1.59, 10.44, green)
}

test "at the hub, a number stands off toward the floor" {
  set_time_limit(3m)
  tab = open_sharp("Round 1: Next door")

  // This goes straight for the axle at 7.5 m/s, and stops 2.08 m short of it after 1.39 s.
  throw_at_once(tab, Aim { angle: -45, speed: 106 })
  expect tab.texts(css(".inside .what")) == ["Hit the hub"]
  expect numbers(tab, "outside", [(0.01, 4.08)]) == [1]
  expect numbers(tab, "inside", [(-3.01, 2.75)]) == [1]
}

// Whether a line sets out from a contact's place toward its number. The passes' are steel, and the
// fourth is red. That one runs beside the third, and may cover some or all of a pixel of it.
fn has_stem(tab: BrowserTab, view: Str, marker: Marker) -> Bool {
  span = marker.badge - marker.place
  at = marker.place + span * (1.0 / span.length())
  found = colors_in(tab, view, [(at.x, at.y)])[0]
  red = match marker.number {
    4 => 114
    3 => (found.r - 71).clamp(0, 114)
    else => 0
  }

  is_like(found, (71 + red, 83 - 55 * red / 114, 125 - 97 * red / 114))
}

// Throws the salad that has four contacts, and reads and measures each number where it's laid out.
fn expect_four_readable_numbers(width: Int, height: Int, has_touch: Bool = false) {
  tab = open_round(name: "Round 12: Rush hour", has_touch: has_touch)
  tab.set_frame_rate(2)
  tab.resize(width, height, pixel_ratio: 3.0)
  throw_at_once(tab, four_contacts)
  wait(600ms)
  flight = Flight(rounds[11], rounds[11].orders[0], four_contacts)
  for viewpoint in Viewpoint.all {
    radius = badge_radius(tab.bounding_box(css(".{viewpoint.name} canvas")).width)
    markers = lay_out_markers(Camera { viewpoint, phase: 0.0, seconds: 9.24 }, flight, radius)
      else panic("no room")
    expect markers.size == 4
    for index, marker in markers {
      (x, y, side) = (marker.badge.x, marker.badge.y, radius / 0.9)
      expect digit_height(tab, viewpoint.name, x, y, side) >= 8.0
      expect digit_at(tab, viewpoint.name, x, y, side: side) == index + 1
      expect has_stem(tab, viewpoint.name, marker)
    }
  }
}

test "on an upright phone, both pictures' digits are at least eight pixels high" {
  set_time_limit(3m)
  (width, height) = each((390, 800), (320, 568))
  expect_four_readable_numbers(width, height, has_touch: each(false, true))
}

test "on every screen, both pictures' digits are at least eight pixels high" {
  set_time_limit(10m)
  (width, height) = screens[each(0..screens.size)]
  expect_four_readable_numbers(width, height)
}

// A picture's turn makes no difference to the room in it.
test "every throw's numbers have room, in the largest picture, the smallest, and a phone's" {
  set_time_limit(10m)
  round = rounds[each(0..12)]
  for angle in -90..=90 {
    for speed in 10..=160 {
      for order in round.orders {
        flight = Flight(round, order, Aim { angle, speed })
        for width in [2000.0, 146.0, 0.0] { expect_room(flight, width) }
      }
    }
  }
}

fn expect_room(flight: Flight, width: F64) {
  for viewpoint in Viewpoint.all {
    camera = Camera { viewpoint, phase: 0.0, seconds: flight.duration() }
    expect lay_out_markers(camera, flight, badge_radius(width))?.size == flight.contacts.size
  }
}

type Width = Int where 100 <= it <= 600

test "numbers have room in a picture of any width, and stay put as a flight goes on" (
  width: Width,
  turn: u8,
) {
  radius = badge_radius(F64(width))
  flight = Flight(rounds[11], rounds[11].orders[0], four_contacts)
  for viewpoint in Viewpoint.all {
    camera = Camera { viewpoint, phase: F64(turn), seconds: 9.24 }
    markers = lay_out_markers(camera, flight, radius) else panic("no room")
    expect lay_out_markers(Camera { ..camera, seconds: 8.0 }, flight, radius) == markers[..2]
  }
}

// Four neighbors who catch nothing, spread over some of the ring, and half of them on towers.
fn crowd(edit chance: random.Rng) -> Design {
  spread = [70, 120, 359][chance.below(3)]
  var lunches = List<Lunch>()
  for person in [Person.mina, :odile, :priya, :wen] {
    tower = if chance.below(2) == 0 { some(20 + chance.below(41)) } else { none }
    lunches.push(
      soup_for(person, 180 - (180 + chance.below(spread)) % 360, limit: 20, tower: tower)
    )
  }

  Design { title: "Crowd", lunches }
}

// The flights with the most contacts are those that nearly hang still.
test "a homemade round's numbers have room at full size, in the smallest picture that's tested" {
  set_time_limit(10m)
  var chance = random.new(each(0..4)), most = 0
  for _ in 0..100 {
    design = crowd(edit chance)
    if not faults_of(design).is_empty() { continue }
    round = design.trial()
    for angle in -90..=-82 {
      for speed in 70..=84 {
        flight = Flight(round, round.orders[0], Aim { angle, speed })
        most = max(most, flight.contacts.size)
        for width in [2000.0, 146.0] { expect_room(flight, width) }
      }
    }
  }

  expect most >= 10
}

test "twelve numbers are packed into a small picture, and stay put as the flight goes on" (
  width: Width,
  turn: u8,
) {
  lunches = [(Person.mina, 159), (:odile, -21), (:priya, -145), (:wen, 14)].map(
    ((person, bearing)) => soup_for(person, bearing, limit: 20)
  )
  round = Design { title: "Crowd", lunches }.trial()
  flight = Flight(round, round.orders[0], Aim { angle: -88, speed: 81 })
  radius = badge_radius(F64(width))
  for viewpoint in Viewpoint.all {
    camera = Camera { viewpoint, phase: F64(turn), seconds: 20.0 }
    markers = lay_out_markers(camera, flight, radius) else panic("no room")
    expect markers.size == 12
    expect lay_out_markers(Camera { ..camera, seconds: 8.0 }, flight, radius)
      == markers[..flight.contacts_by(8.0).size]
  }
}

test "numbers that are too large for the picture shrink, and none is left out" {
  round = queue.trial()
  flight = Flight(round, round.orders[0], skim)
  camera = Camera { viewpoint: :outside, phase: 0.0, seconds: 20.0 }
  (markers, radius) = fit_markers(camera, flight, 8.0)
  expect markers.size == 10 and largest_radius < radius < 8.0
  expect fit_markers(camera, flight, largest_radius).1 == largest_radius
}

fn throw_past_queue(width: Int, height: Int) -> BrowserTab {
  tab = open_draft()
  store_draft(tab, Draft { design: queue, throws: [none, none, none, none] })
  tab.click("Try it")
  tab.set_frame_rate(2)
  tab.resize(width, height, pixel_ratio: 3.0)
  throw_at_once(tab, skim)
  wait(600ms)
  tab
}

test "both pictures show a flight's ten numbers whole and apart, at least eight pixels high" {
  set_time_limit(10m)
  (width, height) = each((1360, 800), (390, 800), (320, 568))
  tab = throw_past_queue(width, height)
  expect contact_lines(tab) == [
    "1 Too fast for Mina, at 7.5 m/s 0.69 s",
    "2 Passed Odile, who didn't order it 1.56 s",
    "3 Passed Priya, who didn't order it 2.44 s",
    "4 Passed Wen, who didn't order it 3.31 s",
    "5 Passed you, who didn't order it 10.29 s",
    "6 Too fast for Mina, at 7.5 m/s 11.16 s",
    "7 Passed Odile, who didn't order it 12.04 s",
    "8 Passed Priya, who didn't order it 12.91 s",
    "9 Passed Wen, who didn't order it 13.78 s",
    "10 Still adrift, and fetched back 20.00 s",
  ]

  round = queue.trial()
  flight = Flight(round, round.orders[0], skim)
  for viewpoint in Viewpoint.all {
    view = viewpoint.name
    radius = badge_radius(tab.bounding_box(css(".{view} canvas")).width)
    markers = lay_out_markers(Camera { viewpoint, phase: 0.0, seconds: 20.0 }, flight, radius)
      else panic("no room")
    for index, marker in markers {
      (x, y, side) = (marker.badge.x, marker.badge.y, radius / 0.9)
      found = if index < 9 {
        digit_at(tab, view, x, y, side: side)
      } else {
        two_digits_at(tab, view, x, y, side)
      }

      expect found == index + 1 and digit_height(tab, view, x, y, side) >= 8.0

      // Its white rim is whole, so neither a digit nor another number runs over it.
      rim = List.filled_by(
        12,
        step => marker.badge + Vector { x: 0.93 * radius }.turned(F64(step) * 0.5236),
      )
      expect colors_in(tab, view, rim.map(at => (at.x, at.y)))
        .all(color => is_like(color, (255, 255, 255)))
    }
  }
}
