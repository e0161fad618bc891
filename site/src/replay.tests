import test_tabs { css, wait }
import ./rules/aim { Aim }
import ./rules/samples { lob, skim }
import ./testing/colors { is_painted, minas_color }
import ./testing/opening { open_round }
import ./testing/reading { order_notes }
import ./testing/throwing { aim_at, throw_and_wait, wind_to }

with test_tabs

test "there's nothing to replay before the first throw" {
  tab = open_round()
  expect tab.is_disabled("Replay") and tab.is_disabled("Time since the throw")
}

test "Skip lands the parcel at once" {
  tab = open_round(name: "Round 11: Stand still")
  throw_and_wait(tab, skim, time: 1s)
  tab.click("Skip")
  expect order_notes(tab) == ["Delivered"]
  expect tab.texts(css(".clock")) == ["10.29 s"]
}

test "a replay shows the catch again, and delivers nothing more" {
  tab = open_round(name: "Round 2: Against the spin")
  throw_and_wait(tab, Aim { angle: -90, speed: 95 })
  tab.click("Replay")
  wait(1s)
  expect tab.count(css(".contacts li")) == 0
  expect order_notes(tab) == ["Delivered", "Catches up to 13.0 m/s"]
  tab.click("Pause")
  paused_at = tab.texts(css(".clock"))
  wait(3s)
  expect tab.texts(css(".clock")) == paused_at
  tab.click("Replay")
  wait(2s)

  // It's 13.25 m from the axle by then, so its speed squared has grown by 0.36 × (13.25² - 12.5²).
  expect tab.texts(css(".what")) == ["Caught by Priya, at 9.9 m/s", "Caught by Priya, at 9.9 m/s"]
  expect order_notes(tab) == ["Delivered", "Catches up to 13.0 m/s"]
}

test "the slider winds both views back, even after the aim has changed" {
  tab = open_round()
  throw_and_wait(tab, Aim { angle: -30, speed: 80 }, time: 4s)
  tab.click("Throw harder")
  tab.type("Time since the throw", "100")
  wait(400ms)
  expect tab.texts(css(".clock")) == ["1.00 s"] and tab.count(css(".contacts li")) == 0
  expect is_painted(tab, "outside", 3.5, 5.57, minas_color)
  expect is_painted(tab, "inside", -0.26, 6.57, minas_color)
  expect not is_painted(tab, "outside", 5.25, 2.11, minas_color)
  expect not is_painted(tab, "inside", 1.61, 5.42, minas_color)
}

test "slow motion takes three times as long" {
  tab = open_round()
  tab.click("Slow motion")
  throw_and_wait(tab, lob, time: 2800ms)
  expect order_notes(tab) == ["Catches up to 12.0 m/s"]
  wait(1s)
  expect order_notes(tab) == ["Delivered"] and tab.texts(css(".clock")) == ["1.10 s"]
}

test "slow motion stays on from round to round and in a trial, but not through a reload" {
  set_time_limit(120s)
  tab = open_round()
  tab.click("Slow motion")
  tab.click("Round 2: Against the spin")
  expect tab.is_checked("Slow motion")
  tab.click("Make a round")
  tab.click("Try it")
  expect tab.is_checked("Slow motion")
  tab.click("Round 1: Next door")
  tab.reload()
  expect not tab.is_checked("Slow motion")
}

test "after the aim has changed, a replay starts from the throw, and delivers nothing" {
  tab = open_round()
  throw_and_wait(tab, Aim { angle: -30, speed: 80 }, time: 4s)
  wind_to(tab, 200)
  aim_at(tab, lob)
  tab.click("Replay")
  expect tab.texts(css(".clock")) == ["0.00 s"]
  wait(4s)
  expect tab.texts(css(".what")) == ["Hit the floor", "Hit the floor"]
  expect order_notes(tab) == ["Catches up to 12.0 m/s"]
}
