// Every test that the controls stay still during a round, however far the page has been scrolled.
import test_tabs { BoundingBox, BrowserTab, css, wait }
import ./rules/design { Design }
import ./rules/rounds { rounds }
import ./rules/samples { four_contacts, picnic, picnic_throws, solution_of, unaimed }
import ./testing/gestures { scroll, scroll_to_foot }
import ./testing/linking { link_to, remove }
import ./testing/opening { open_at, open_round, screens, star_all_but }
import ./testing/reading { expect_round, readings, total }
import ./testing/throwing { aim_at, throw_at_once }

with test_tabs

// Presses twice on the spot of the screen where a button is at first.
fn press_twice(tab: BrowserTab, button: BoundingBox, has_touch: Bool, pause: Duration = 500ms) {
  for _ in 0..2 {
    x = button.x + button.width / 2.0
    y = button.y + button.height / 2.0 - tab.bounding_box(css("html")).y
    if has_touch {
      tab.finger_down(css("html"), x, y)
      tab.finger_up()
    } else {
      tab.point_at(css("html"), x, y)
      tab.pointer_down()
      tab.pointer_up()
    }

    wait(pause)
  }
}

test "at the foot of the page, two presses in one spot turn the aim by two degrees" {
  set_time_limit(3m)
  (width, height, has_touch) = each((390, 800, true), (412, 915, true), (1366, 650, false))
  tab = open_round(has_touch: has_touch)
  tab.resize(width, height)
  throw_at_once(tab, unaimed)
  scroll_to_foot(tab)
  expect tab.bounding_box(css("html")).y < -20.0
  button = tab.bounding_box("Aim further right")
  press_twice(tab, button, has_touch)
  expect tab.bounding_box("Aim further right") == button
  expect readings(tab) == ["40° left", "8.4 m/s"]
}

test "on a tablet, a second tap on the speed's button doesn't throw" {
  set_time_limit(120s)
  tab = open_round(name: "Round 12: Rush hour")
  tab.resize(820, 1100)

  // The list of contacts goes at the first tap. The pause is too long for a double click, whose
  // second half Throw would ignore.
  throw_at_once(tab, four_contacts)
  press_twice(tab, tab.bounding_box("Throw harder"), false, pause: 1s)
  expect readings(tab) == ["79° left", "9.3 m/s"]
  expect tab.texts(css(".verdict strong")) == ["Too fast!"]
}

test "on a phone that's on its side, a second tap on Replay pauses it, and doesn't throw" {
  set_time_limit(3m)
  tab = open_round(name: "Round 12: Rush hour", has_touch: true)
  tab.resize(667, 375)
  throw_at_once(tab, four_contacts)
  scroll_to_foot(tab)
  scroll(tab, -20.0)
  press_twice(tab, tab.bounding_box("Replay"), true)
  expect tab.is_visible("Replay") and 0 < (tab.value("Time since the throw").to_int() else 0) < 100
  expect_round(tab, "Rush hour", "1 throw")
  tab.reload()
  expect_round(tab, "Rush hour", "1 throw")
}

const controls =
  css(".ticket, .inside canvas, .launcher :is(button, input), .replay :is(button, input)")

fn expect_still(tab: BrowserTab, steps: fn()) {
  places = tab.bounding_boxes(controls)
  always(() => tab.bounding_boxes(controls) == places, steps)
}

// These use keys, since a test's click first scrolls to its target.
test "no control moves on the screen during a round, on any screen, however far it's scrolled" {
  set_time_limit(10m)
  (width, height) = screens[each(0..screens.size)]
  tab = open_round(has_touch: each(false, true))

  // Finishing round 12 then makes the total of stars a digit wider.
  star_all_but(tab, [11, 10, 9])
  tab.click("Round 12: Rush hour")
  tab.resize(width, height)

  // The first throw has four contacts. Replaying, aiming, taking a lunch and throwing all clear
  // them.
  aim_at(tab, four_contacts)
  expect_still(tab, () => for key in ["t", "r"] { tab.press(key) })
  for keys in ["r r", "right left", "l l l l", "t r"] {
    tab.type("Time since the throw", "924")
    tab.focus("Throw")
    scroll_to_foot(tab)
    expect tab.count(css(".inside .contacts li")) == 4
    expect_still(tab, () => for key in keys.split(' ') { tab.press(key) })
  }

  for order in rounds[11].orders {
    aim_at(tab, solution_of(order))
    scroll_to_foot(tab)
    expect_still(tab, () => for key in ["t", "r"] { tab.press(key) })
  }

  scroll_to_foot(tab)
  expect_still(tab, () => tab.press("r"))
  expect total(tab) == ["★ 12 / 36"]
}

// Where each thing to aim or throw with is, measured from the heading so that scrolling is left
// out.
fn places_on_page(tab: BrowserTab) -> List<(F64, F64)> {
  heading = tab.bounding_box(css("h1"))
  tab.bounding_boxes(css(".ticket, .inside canvas, .launcher button, .launcher input"))
    .map(box => ((box.x - heading.x).round(), (box.y - heading.y).round()))
}

test "no control moves within the page as a round is played by sliders and clicks, on any screen" {
  set_time_limit(10m)
  (width, height) = screens[each(0..screens.size)]
  tab = open_round(name: "Round 12: Rush hour")
  tab.set_frame_rate(2)
  tab.resize(width, height)
  places = places_on_page(tab)
  always(
    () => places_on_page(tab) == places,
    () => {
      // The first throw has four contacts, and the rest deliver every lunch.
      throw_at_once(tab, four_contacts)
      for order in rounds[11].orders { throw_at_once(tab, solution_of(order)) }
    },
  )

  expect tab.count(css(".result")) == 1
}

test "no control moves on the screen when another tab adds or removes a shared round" {
  set_time_limit(3m)
  (tab, other) = (open_round(has_touch: true), open_at("/"))
  tab.resize(390, 800)
  scroll(tab, each(0.0, 5000.0))
  expect_still(tab, () => other.visit(link_to(Design { ..picnic, title: "Other" }, picnic_throws)))

  tab.visit(link_to(picnic, picnic_throws))
  scroll_to_foot(tab)
  expect_still(tab, () => remove(other, "1: Other"))
  expect tab.texts(css(".shelf bdi")) == [picnic.title]
}
