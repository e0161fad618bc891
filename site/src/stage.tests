import test_tabs { BrowserTab, css, wait }
import ./helpers { is_painted, open_round, throw_and_wait }

with test_tabs

// The list of contacts, which has to be the same under both views.
fn contacts(tab: BrowserTab) -> List<Text> {
  listed = tab.texts(css(".inside li .what"))
  expect tab.texts(css(".outside li .what")) == listed
  expect tab.texts(css(".outside li .when")) == tab.texts(css(".inside li .when"))
  listed
}

test "both views list each contact as it happens" {
  tab = open_round(name: "Round 12: Rush hour")
  tab.click(css(".ticket strong", text: "Croissant for Wen"))

  // The parcel hangs still. Odile reaches it at (65 - 6.42) / 34.377 s, and the spoke and the
  // parcel together cover 2.98 degrees, so the spoke hits it at (100 - 2.98) / 34.377 s.
  throw_and_wait(tab, -90, 75, time: 1s)
  expect contacts(tab).is_empty()
  wait(1200ms)
  expect contacts(tab) == ["Passed Odile, who didn't order it"]
  wait(2s)
  expect contacts(tab) == ["Passed Odile, who didn't order it", "Hit a spoke"]
  expect tab.texts(css(".inside li .when")) == ["1.71 s", "2.83 s"]
  expect tab.texts(css(".verdict strong")) == ["It hit a spoke."]

  // The last marker's stem runs toward the hub from where the parcel stopped.
  red = (185, 28, 28)
  expect is_painted(tab, "outside", 0.45, 10.5, red)
  expect is_painted(tab, "inside", -10.47, -0.89, red)
}

test "a parcel within reach but too fast isn't caught, and a slower one is" {
  tab = open_round(name: "Round 8: Go long")

  // Juno skates left at 4 m/s, which is 3.57 m/s at the height of her hands.
  throw_and_wait(tab, -90, 75, time: 4s)
  expect contacts(tab) == ["Caught by Juno, at 4.0 m/s"]
  tab.click("Round 8: Go long")
  throw_and_wait(tab, -85, 100, time: 5s)
  expect contacts(tab) == ["Too fast for Juno, at 6.4 m/s", "Hit the floor"]
  expect tab.texts(css(".verdict strong")) == ["Too fast!"]
  expect tab.texts(css(".ticket small")) == ["Catches up to 4.5 m/s"]
}

test "the verdict waits for the landing, and stays while the next throw is aimed" {
  tab = open_round()
  throw_and_wait(tab, 0, 40, time: 600ms)
  expect tab.texts(css(".verdict strong")) == ["In the air…"]
  wait(2s)
  tab.click("Throw harder")
  expect tab.texts(css(".verdict strong")) == ["It hit the floor."]
  expect contacts(tab).is_empty()
}
