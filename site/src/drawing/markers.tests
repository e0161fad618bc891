// These read the numbers off both pictures, at places worked out by hand in meters from the axle.
import test_tabs { BrowserTab, css, wait }
import ../helpers { is_painted, open_round, screens, throw_at_once, wind_to }
import ../rules/aim { Aim }
import ../rules/line { Viewpoint }
import ../rules/rounds { rounds }
import ./digits { digit_at, digit_height }

with test_tabs

// The fine screen makes the numbers large enough to read.
fn open_sharp(name: Str, is_phone: Bool = false) -> BrowserTab {
  tab = open_round(name: name)
  if is_phone {
    tab.resize(390, 800, pixel_ratio: 4.0)
  } else {
    tab.resize(1360, 800, pixel_ratio: 2.0)
  }

  tab.set_frame_rate(2)
  tab
}

fn numbers(tab: BrowserTab, view: Str, places: [(F64, F64)]) -> List<Int?> {
  wait(600ms)
  places.map(((x, y)) => digit_at(tab, view, x, y))
}

// At 79° left and 9.1 m/s, a salad leaves (0, 12.5) at (-1.433, -1.736) m/s. It passes Zora, you
// and Odile at 6.19, 7.73 and 9.22 s, and lands at 9.24 s. Each number is 2 m nearer to the axle
// than its contact, apart from the last, which stands 3.5 m off to clear the third.
const inside_badges = [(6.55, 2.59), (-0.08, 9.11), (-10.29, 5.51), (-9.06, 4.69)]
const outside_badges = [(-6.91, 1.36), (-9.08, -0.76), (-11.28, -3.0), (-9.86, -2.64)]

test "both pictures number every contact as the list does, on a desktop and on a phone" {
  set_time_limit(3m)
  tab = open_sharp("Round 12: Rush hour", is_phone: each(false, true))
  throw_at_once(tab, -79, 91)
  expect tab.texts(css(".inside .contacts li")) == [
    "1 Passed Zora, who didn't order it 6.19 s",
    "2 Passed you, who didn't order it 7.73 s",
    "3 Too fast for Odile, at 9.7 m/s 9.22 s",
    "4 Hit the floor 9.24 s",
  ]

  expect numbers(tab, "inside", inside_badges) == [1, 2, 3, 4]
  expect numbers(tab, "outside", outside_badges) == [1, 2, 3, 4]
}

test "a number appears in both pictures at the moment of its contact" {
  set_time_limit(3m)
  tab = open_sharp("Round 12: Rush hour")
  throw_at_once(tab, -79, 91)
  wind_to(tab, 772)
  expect numbers(tab, "inside", inside_badges[..2]) == [1, none]
  expect numbers(tab, "outside", outside_badges[..2]) == [1, none]
  wind_to(tab, 773)
  expect numbers(tab, "inside", inside_badges[1..3]) == [2, none]
  expect numbers(tab, "outside", outside_badges[1..3]) == [2, none]
}

test "from outside, the numbers turn with the place where the throw began" {
  set_time_limit(3m)
  tab = open_sharp("Round 12: Rush hour")
  throw_at_once(tab, -79, 91)

  // A second after the first throw, the station has turned 0.6 radians.
  wind_to(tab, 100)
  throw_at_once(tab, -79, 91)
  expect numbers(tab, "outside", [(-4.93, 5.03), (-9.63, 3.39)]) == [1, 4]
  expect numbers(tab, "inside", [inside_badges[0], inside_badges[3]]) == [1, 4]
}

test "a parcel that hangs still in space has its numbers in a row, each in its contact's color" {
  set_time_limit(3m)
  tab = open_sharp("Round 11: Stand still")
  throw_at_once(tab, -90, 75)
  expect numbers(tab, "outside", [(0.0, 10.5), (0.0, 9.0)]) == [1, 2]
  expect numbers(tab, "inside", [(-0.86, -10.47), (1.14, 10.44)]) == [1, 2]

  orange = (194, 87, 10)
  green = (21, 128, 61)
  expect is_painted(tab, "outside", 0.45, 10.5, orange)
    and is_painted(tab, "outside", 0.45, 9.0, green)
  expect is_painted(tab, "inside", -0.41, -10.47, orange)
    and is_painted(tab, "inside", 1.59, 10.44, green)
}

test "at the hub, a number stands off toward the floor" {
  set_time_limit(3m)
  tab = open_sharp("Round 1: Next door")

  // This goes straight for the axle at 7.5 m/s, and stops 2.08 m short of it after 1.39 s.
  throw_at_once(tab, -45, 106)
  expect tab.texts(css(".inside .what")) == ["Hit the hub"]
  expect numbers(tab, "outside", [(0.01, 4.08)]) == [1]
  expect numbers(tab, "inside", [(-3.01, 2.75)]) == [1]
}

// Throws the salad that has four contacts, and reads and measures each number where it's laid out.
fn expect_four_readable_numbers(width: Int, height: Int) {
  tab = open_round(name: "Round 12: Rush hour")
  tab.set_frame_rate(2)
  tab.resize(width, height, pixel_ratio: 3.0)
  throw_at_once(tab, -79, 91)
  wait(600ms)
  flight = Flight(rounds[11], rounds[11].orders[0], Aim { angle: -79, speed: 91 })
  for viewpoint in Viewpoint.all {
    markers = lay_out_markers(Camera { viewpoint, phase: 0.0, seconds: 9.24 }, flight)
    expect markers.size == 4
    for index, marker in markers {
      (x, y, side) = (marker.badge.x, marker.badge.y, badge_radius / 0.9)
      expect digit_height(tab, viewpoint.name, x, y, side) >= 8.0
      expect digit_at(tab, viewpoint.name, x, y, side: side) == index + 1
    }
  }
}

test "on an upright phone, both pictures' digits are at least eight pixels high" {
  set_time_limit(3m)
  (width, height) = each((390, 800), (320, 568))
  expect_four_readable_numbers(width, height)
}

test "on every screen, both pictures' digits are at least eight pixels high" {
  set_time_limit(10m)
  (width, height) = screens[each(0..screens.size)]
  expect_four_readable_numbers(width, height)
}
