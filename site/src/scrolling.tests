// The controls stay where they are on the screen, however far the page has been scrolled.
import test_tabs { BoundingBox, BrowserTab, css, wait }
import ./helpers { expect_round, open_round, readings, throw_at_once }

with test_tabs

fn scroll(tab: BrowserTab, pixels: F64) {
  tab.scroll_by(css("main"), 0.0, pixels)
  wait(500ms)
}

fn scroll_to_foot(tab: BrowserTab) { scroll(tab, 5000.0) }

// Presses twice, half a second apart, on the spot of the screen where a button is at first.
fn press_twice(tab: BrowserTab, button: BoundingBox, has_touch: Bool) {
  for _ in 0..2 {
    x = button.x + button.width / 2.0
    y = button.y + button.height / 2.0 - tab.bounding_box(css("html")).y
    if has_touch {
      tab.finger_down(css("html"), x, y)
      tab.finger_up()
    } else {
      tab.point_at(css("html"), x, y)
      tab.pointer_down()
      tab.pointer_up()
    }

    wait(500ms)
  }
}

test "at the foot of the page, two presses in one spot turn the aim by two degrees" {
  set_time_limit(3m)
  (width, height, has_touch) = each((390, 800, true), (412, 915, true), (1366, 650, false))
  tab = open_round(has_touch: has_touch)
  tab.resize(width, height)
  throw_at_once(tab, -42, 84)
  scroll_to_foot(tab)
  expect tab.bounding_box(css("html")).y < -20.0
  button = tab.bounding_box("Aim further right")
  press_twice(tab, button, has_touch)
  expect tab.bounding_box("Aim further right") == button
  expect readings(tab) == ["40° left", "8.4 m/s"]
}

test "on a phone that's on its side, a second tap on Replay pauses it, and doesn't throw" {
  set_time_limit(3m)
  tab = open_round(name: "Round 12: Rush hour", has_touch: true)
  tab.resize(667, 375)
  throw_at_once(tab, -79, 91)
  scroll_to_foot(tab)
  scroll(tab, -20.0)
  press_twice(tab, tab.bounding_box("Replay"), true)
  expect tab.is_visible("Replay") and 0 < (tab.value("Time since the throw").to_int() else 0) < 100
  expect_round(tab, "Rush hour", "1 throw")
  tab.reload()
  expect_round(tab, "Rush hour", "1 throw")
}
