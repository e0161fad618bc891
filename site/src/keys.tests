import test_tabs { css, role, wait }
import ./rules/aim { Aim }
import ./testing/opening { open_round }
import ./testing/reading { order_notes, readings }
import ./testing/throwing { aim_at }

with test_tabs

test "the arrow keys aim, but a slider that has the focus keeps them" {
  tab = open_round()
  for key in ["left", "left", "right", "up", "up", "up", "down"] { tab.press(key) }
  expect readings(tab) == ["43° left", "8.6 m/s"]
  tab.press_in("Speed", "right")
  expect readings(tab) == ["43° left", "8.7 m/s"]
}

test "a round can be played from the keyboard" {
  tab = open_round(name: "Round 2: Against the spin")
  tab.press("l")
  aim_at(tab, Aim { angle: 0, speed: 112 })
  tab.press("t")
  tab.press("r")
  expect order_notes(tab) == ["Catches up to 12.0 m/s", "Delivered"]
  tab.press("l")
  expect tab.texts(css("[aria-pressed=true] strong")) == ["Salad for Priya"]
  aim_at(tab, Aim { angle: -90, speed: 95 })
  for key in ["t", "r", "l", "t"] { tab.press(key) }
  expect tab.texts(css("h2")) == ["Gently does it"]
}

test "holding T throws once" {
  tab = open_round()
  tab.key_down("t")
  wait(3s)
  tab.key_repeat("t")
  wait(3s)
  expect tab.texts(css(".tally")) == ["1 throw so far. Three stars for 3 or fewer."]
}

test "the keys do nothing while the help is open" {
  tab = open_round()
  tab.click("How to play")
  expect tab.is_visible(role(:dialog, "How to play"))
  for key in ["left", "t", "escape"] { tab.press(key) }
  expect not tab.is_visible(role(:dialog, "How to play"))
  expect readings(tab) == ["42° left", "8.4 m/s"] and tab.is_disabled("Replay")
}
