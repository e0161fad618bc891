import test_tabs { BrowserTab, css, wait }
import ./rules/aim { Aim }
import ./rules/samples { fumble, skim }
import ./testing/colors { is_painted, minas_color }
import ./testing/gestures { inside, pixels }
import ./testing/opening { open_round }
import ./testing/reading { readings }
import ./testing/throwing { aim_at, throw_and_wait, throw_at_once }

with test_tabs

// Each contact's words alone. The two views' lists have to agree in words, times and numbers.
fn events_in_both_views(tab: BrowserTab) -> List<Text> {
  listed = tab.texts(css(".inside li .what"))
  expect tab.texts(css(".outside li .what")) == listed
  expect tab.texts(css(".outside li .when")) == tab.texts(css(".inside li .when"))
  for view in ["inside", "outside"] {
    expect tab.texts(css(".{view} li .marker"))
      == List.filled_by(listed.size, index => "{index + 1}")
  }

  listed
}

test "both views list each contact as it happens" {
  tab = open_round(name: "Round 12: Rush hour")
  tab.click(css(".ticket strong", text: "Croissant for Wen"))

  // The parcel hangs still. Odile reaches it at (65 - 6.42) / 34.377 s, and the spoke and the
  // parcel together cover 2.98 degrees, so the spoke hits it at (100 - 2.98) / 34.377 s.
  throw_and_wait(tab, skim, time: 1s)
  expect events_in_both_views(tab).is_empty()
  wait(1200ms)
  expect events_in_both_views(tab) == ["Passed Odile, who didn't order it"]
  wait(2s)
  expect events_in_both_views(tab) == ["Passed Odile, who didn't order it", "Hit a spoke"]
  expect tab.texts(css(".inside li .when")) == ["1.71 s", "2.83 s"]
  expect tab.texts(css(".verdict strong")) == ["It hit a spoke."]

  // The last number stands toward the hub from where the parcel stopped. From outside, the first is
  // in that place already, so it's 1.5 m further on.
  red = (185, 28, 28)
  expect is_painted(tab, "outside", 0.45, 9.0, red)
  expect is_painted(tab, "inside", -10.47, -0.89, red)
}

test "a parcel within reach but too fast isn't caught, and a slower one is" {
  tab = open_round(name: "Round 8: Go long")

  // Juno skates left at 4 m/s, which is 3.57 m/s at the height of her hands.
  throw_and_wait(tab, skim, time: 4s)
  expect events_in_both_views(tab) == ["Caught by Juno, at 4.0 m/s"]
  tab.click("Play it again")
  throw_and_wait(tab, Aim { angle: -85, speed: 100 }, time: 5s)
  expect events_in_both_views(tab) == ["Too fast for Juno, at 6.4 m/s", "Hit the floor"]
  expect tab.texts(css(".verdict strong")) == ["Too fast!"]
  expect tab.texts(css(".ticket small")) == ["Catches up to 4.5 m/s"]
}

test "Juno stops short of the spoke, and a parcel then meets her as it does anyone who stands" {
  tab = open_round(name: "Round 8: Go long")
  throw_at_once(tab, Aim { angle: -86, speed: 81 })
  expect events_in_both_views(tab) == ["Still adrift, and fetched back"]
  expect tab.texts(css(".inside li .when")) == ["20.00 s"]
  throw_at_once(tab, Aim { angle: -85, speed: 83 })
  expect events_in_both_views(tab) == ["Too fast for Juno, at 8.3 m/s", "Hit a spoke"]
  expect tab.texts(css(".inside li .when")) == ["16.19 s", "16.57 s"]
  throw_at_once(tab, Aim { angle: -90, speed: 72 })
  expect events_in_both_views(tab) == ["Caught by Juno, at 3.7 m/s"]
  expect tab.texts(css(".inside li .when")) == ["3.23 s"]
}

test "the verdict waits for the landing, and stays while the next throw is aimed" {
  tab = open_round()
  throw_and_wait(tab, Aim { angle: 0, speed: 40 }, time: 600ms)
  expect tab.texts(css(".verdict strong")) == ["In the air…"]
  wait(2s)
  tab.click("Throw harder")
  expect tab.texts(css(".verdict strong")) == ["It hit the floor."]
  expect events_in_both_views(tab).is_empty()
}

// The thrower's hands are 12.5 m below the axle, and an arrow is 0.72 m long for each m/s.
test "dragging puts the arrow's tip under the pointer, until the button is let go" {
  tab = open_round()
  tab.point_at(inside, pixels(tab, 4.32), pixels(tab, 12.5 - 5.76))
  expect readings(tab) == ["42° left", "8.4 m/s"]
  tab.pointer_down()
  expect readings(tab) == ["37° right", "10.0 m/s"]
  tab.point_at(inside, pixels(tab, -20.0), pixels(tab, 14.0))
  expect readings(tab) == ["90° left", "16.0 m/s"]
  tab.pointer_up()
  tab.point_at(inside, pixels(tab, 0.0), pixels(tab, 0.0))
  tab.click(css(".outside canvas"))
  expect readings(tab) == ["90° left", "16.0 m/s"]
}

test "a second finger doesn't aim, and a touch that's interrupted puts the aim back" {
  tab = open_round(has_touch: true)
  tab.finger_down(inside, pixels(tab, 4.32), pixels(tab, 12.5 - 5.76))
  tab.finger_down(inside, pixels(tab, -5.0), pixels(tab, 0.0), finger: 2)
  expect readings(tab) == ["37° right", "10.0 m/s"]
  tab.cancel_touch()
  expect readings(tab) == ["42° left", "8.4 m/s"]
}

test "the dots show only the start of the flight, until enough throws have missed" {
  tab = open_round(name: "Round 2: Against the spin")
  tab.click(css(".ticket strong", text: "Sandwich for Mina"))

  // This throw is at (3.5, -6.93) m/s, and these are its places at 0.4 s and at 1.6 s.
  aim_at(tab, Aim { angle: -30, speed: 80 })
  wait(400ms)
  expect is_painted(tab, "outside", 1.4, 9.73, minas_color)
  expect is_painted(tab, "inside", -0.95, 9.78, minas_color)
  expect not is_painted(tab, "outside", 5.6, 1.41, minas_color)
  expect not is_painted(tab, "inside", 2.05, 5.4, minas_color)
  for _ in 0..5 { throw_and_wait(tab, fumble, time: 1200ms) }
  aim_at(tab, Aim { angle: -30, speed: 80 })
  wait(400ms)
  expect is_painted(tab, "inside", 2.05, 5.4, minas_color)
}

test "the first round shows the whole flight from the start" {
  tab = open_round()
  aim_at(tab, Aim { angle: -30, speed: 80 })
  wait(400ms)
  expect is_painted(tab, "inside", 2.05, 5.4, minas_color)
  expect is_painted(tab, "outside", 5.6, 1.41, minas_color)
}

test "the catcher's dotted arc is explained while a flight is on show, on a phone too" {
  tab = open_round()
  expect tab.count(css(".arc-note")) == 0
  throw_at_once(tab, Aim { angle: -30, speed: 80 })
  for (width, height) in [(1360, 800), (820, 1100), (320, 568)] {
    tab.resize(width, height)
    expect tab.texts(css(".arc-note")) == [
      "The thin dotted arc shows where Mina's hands have been since the throw, as the floor turns.",
    ]
  }
}
