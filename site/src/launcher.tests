import test_tabs { css, wait }
import ./rules/aim { Aim }
import ./rules/samples { fumble, lob }
import ./testing/colors { is_painted, minas_color }
import ./testing/opening { open_round }
import ./testing/reading { order_notes, readings }
import ./testing/throwing { aim_at, throw_and_wait }

with test_tabs

test "the sliders and their buttons set the aim, and stop at its limits" {
  tab = open_round()
  expect readings(tab) == ["42° left", "8.4 m/s"]
  tab.click("Aim further left")
  tab.click("Throw harder")
  expect readings(tab) == ["43° left", "8.5 m/s"]
  tab.double_click("Throw harder")
  expect readings(tab) == ["43° left", "8.7 m/s"]
  aim_at(tab, Aim { angle: 0, speed: 60 })
  expect readings(tab) == ["straight up", "6.0 m/s"]
  aim_at(tab, fumble)
  tab.click("Aim further right")
  tab.click("Throw softer")
  expect readings(tab) == ["90° right", "1.0 m/s"]
}

test "a lunch is delivered when it arrives, and the next one is picked up" {
  tab = open_round(name: "Round 2: Against the spin")
  throw_and_wait(tab, Aim { angle: -90, speed: 95 }, time: 1800ms)
  expect order_notes(tab) == ["Catches up to 12.0 m/s", "Catches up to 13.0 m/s"]
  wait(1s)
  expect order_notes(tab) == ["Delivered", "Catches up to 13.0 m/s"]
  expect tab.is_disabled(css(".ticket:first-child"))
  expect tab.texts(css("[aria-pressed=true] strong")) == ["Sandwich for Mina"]
}

test "changing the aim or the lunch in mid-flight doesn't change the flight" {
  tab = open_round(name: "Round 2: Against the spin")
  throw_and_wait(tab, Aim { angle: -90, speed: 95 }, time: 400ms)
  aim_at(tab, Aim { angle: 40, speed: 20 })
  tab.click(css(".ticket strong", text: "Sandwich for Mina"))
  tab.press_in(css("#throw"), "enter")
  wait(3s)
  expect order_notes(tab) == ["Delivered", "Catches up to 13.0 m/s"]
}

test "a parcel that's in the air when the round changes delivers nothing in the new round" {
  tab = open_round()
  throw_and_wait(tab, lob, time: 400ms)
  tab.click("Round 3: Gently does it")
  wait(2s)
  expect order_notes(tab) == ["Catches up to 6.5 m/s"]
}

test "the trail is straight from outside, and is the same line turned with the floor from inside" {
  tab = open_round()
  throw_and_wait(tab, Aim { angle: -30, speed: 80 }, time: 4s)

  // It leaves (0, 12.5) at (7.5 - 4, -6.93) m/s, and the station turns 0.3 radians between beads.
  for (x, y) in [(1.75, 9.04), (3.5, 5.57), (5.25, 2.11), (7.0, -1.36)] {
    expect is_painted(tab, "outside", x, y, minas_color)
    expect not is_painted(tab, "inside", x, y, minas_color)
  }

  for (x, y) in [(-1.0, 9.15), (-0.26, 6.57), (1.61, 5.42), (3.8, 6.03)] {
    expect is_painted(tab, "inside", x, y, minas_color)
    expect not is_painted(tab, "outside", x, y, minas_color)
  }
}

test "the winning throw stays on show, and a double click on Next round wastes no throw" {
  // The next round is laid out like this one, so the button stays under the pointer.
  tab = open_round(name: "Round 9: Boomerang")
  throw_and_wait(tab, Aim { angle: -38, speed: 69 }, time: 4s)
  tab.click(css(".inside canvas"))
  expect tab.count(css(".inside .contacts li")) == 2
  tab.double_click("Next round")
  wait(5s)
  expect tab.texts(css(".tally")) == ["0 throws so far. Three stars for 3 or fewer."]
}
