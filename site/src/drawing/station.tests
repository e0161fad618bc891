// Looks in both pictures of every round for everything that a parcel can meet. The places come from
// the rounds' own figures, by a formula that the drawing code doesn't use.
import test_tabs { BrowserTab, css, wait }
import ../rules/fixture { Fixture }
import ../rules/resident { Person, Resident }
import ../rules/rounds { rounds }
import ../rules/samples { fumble }
import ../testing/colors { colors_in, is_like }
import ../testing/opening { open_round }
import ../testing/throwing { throw_at_once }

with test_tabs

type Color = (Int, Int, Int)

const orange = (240, 120, 24)
const wood = (133, 90, 60)
const leaves = (47, 133, 82)
const steel = (71, 83, 125)
const grass = (88, 173, 102)

table shirt(person: Person) -> Color {
  :you   => (217, 72, 28)
  :mina  => (214, 47, 108)
  :odile => (131, 71, 214)
  :priya => (10, 133, 120)
  :wen   => (36, 104, 220)
  :zora  => (168, 100, 0)
  :juno  => (184, 47, 184)
}

// One of the pictures, this long after a throw.
data Shot { tab: BrowserTab, view: Text, seconds: F64 }

// A place that's some meters to the right of the line from a bearing on the floor to the axle.
fn Shot.place(self, bearing: F64, height: F64, across: F64 = 0.0) -> (F64, F64) {
  angle = bearing.to_radians() + if @view == "outside" { 0.6 * @seconds } else { 0.0 }
  radius = 14.0 - height
  (radius * angle.sin() + across * angle.cos(), radius * angle.cos() - across * angle.sin())
}

fn Shot.shows(self, color: Color, bearing: F64, height: F64, across: F64 = 0.0) -> Bool {
  is_like(colors_in(@tab, @view, [@place(bearing, height, across: across)])[0], color)
}

// Whether a dashed circle is drawn. The dashes and whatever stands in front leave gaps in it.
fn Shot.shows_circle(self, color: Color, bearing: F64, height: F64, radius: F64) -> Bool {
  (x, y) = @place(bearing, height)
  rim = List.filled_by(20, step => (x + radius * F64(step).sin(), y + radius * F64(step).cos()))
  colors_in(@tab, @view, rim).count(found => is_like(found, color)) >= 6
}

fn Shot.expect_fixture(self, fixture: Fixture) {
  match fixture {
    :tree(bearing, height, radius) => {
      expect @shows(wood, bearing, 0.3, across: 0.12)
        and not @shows(wood, bearing, 0.3, across: 0.3)
      expect @shows(leaves, bearing, height + radius - 0.05)
      expect not @shows(leaves, bearing, height + radius + 0.15)
    }
    :spoke(bearing, bottom, top) => {
      for height in [bottom - 0.2, top + 0.2] {
        expect @shows(steel, bearing, height, across: 0.27)
        expect not @shows(steel, bearing, height, across: 0.45)
      }

      for height in [bottom + 0.45, top - 0.45] { expect not @shows(steel, bearing, height) }
    }
    :tower(bearing, height) => {
      expect @shows(wood, bearing, height / 2.0)
      for side in [-1.0, 1.0] {
        expect @shows(wood, bearing, height - 0.15, across: 1.15 * side)
        expect not @shows(wood, bearing, height - 0.15, across: 1.35 * side)
      }
    }
  }
}

fn Shot.bearing_of(self, resident: Resident) -> F64 {
  resident.bearing + (resident.pace / 14.0 * @seconds).to_degrees()
}

// Drops a lunch at the thrower's feet, which takes 0.66 s and leaves the rest of the ring clear.
fn drop_lunch(index: Int, lunch: Int) -> List<Shot> {
  tab = open_round(name: "Round {index + 1}: {rounds[index].title}")
  tab.resize(1360, 800, pixel_ratio: 2.0)
  tab.click(css(".ticket:nth-child({lunch + 1})"))
  throw_at_once(tab, fumble)
  wait(400ms)
  ["inside", "outside"].map(view => Shot { tab, view, seconds: 0.66 })
}

test "the obstacles and the people are drawn where a parcel meets them" {
  set_time_limit(10m)
  index = each(0..12)
  for shot in drop_lunch(index, 0) {
    expect shot.shows(grass, 20.0, -0.1) and not shot.shows(grass, 20.0, 0.1)
    expect shot.shows(steel, 20.0, 12.3) and not shot.shows(steel, 20.0, 12.1)
    for fixture in rounds[index].fixtures { shot.expect_fixture(fixture) }
    expect shot.shows(shirt(:you), 0.0, 1.1, across: -0.2)
    for order in rounds[index].orders {
      her = order.recipient
      expect shot.shows(shirt(her.person), shot.bearing_of(her), her.height + 1.1, across: -0.2)
    }
  }
}

test "each lunch's heat lamp and its owner's reach are drawn where they act, and as wide" {
  set_time_limit(10m)
  index = each(0..12)
  for lunch, order in rounds[index].orders {
    for shot in drop_lunch(index, lunch) {
      her = order.recipient
      expect shot.shows_circle(shirt(her.person), shot.bearing_of(her), her.height + 1.5, 1.4)

      // A lamp shows only with the lunch that it warms.
      for other, each_order in rounds[index].orders {
        lamp = each_order.lamp else continue
        (bearing, height) = (lamp.x.atan2(lamp.y).to_degrees(), 14.0 - lamp.x.hypot(lamp.y))
        expect shot.shows_circle(orange, bearing, height, 1.5) == (other == lunch)
      }
    }
  }
}

test "the lamp is in its place while the player aims, and not across the hub from it" {
  tab = open_round(name: "Round 9: Boomerang")
  tab.resize(1360, 800, pixel_ratio: 2.0)
  wait(400ms)
  for view in ["inside", "outside"] {
    shot = Shot { tab, view, seconds: 0.0 }
    expect shot.shows_circle(orange, -5.0, 7.5, 1.5)
    expect not shot.shows_circle(orange, 175.0, 7.5, 1.5)
  }
}
