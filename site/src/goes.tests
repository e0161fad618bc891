// A go at a round lasts, wherever the player goes meanwhile.
import test_tabs { BrowserTab, css, role, wait }
import ./rules/aim { Aim }
import ./rules/samples { fumble, lob, soft_salad, unaimed }
import ./testing/colors { colors_in }
import ./testing/opening { open_round }
import ./testing/reading { expect_round, order_notes, readings, total }
import ./testing/throwing { aim_at, throw_and_wait, throw_at_once }

with test_tabs

const against_the_spin = "Round 2: Against the spin"
const gently = "Round 3: Gently does it"
const rush_hour = "Round 12: Rush hour"

fn reload(tab: BrowserTab) {
  tab.reload()
  tab.set_frame_rate(5)
}

fn expect_salad_delivered(tab: BrowserTab) {
  expect_round(tab, "Rush hour", "1 throw")
  expect order_notes(tab)[0] == "Delivered" and tab.is_disabled(css(".ticket:first-child"))
  expect tab.texts(css("[aria-pressed=true] strong")) == ["Fish pie for Zora"]
}

test "a delivery lasts through a click on its round, a visit to another, and a reload" {
  set_time_limit(120s)
  tab = open_round(name: rush_hour)
  throw_at_once(tab, soft_salad)
  tab.click(rush_hour)
  expect_salad_delivered(tab)
  tab.click(gently)
  tab.click(rush_hour)
  expect_salad_delivered(tab)
  tab.reload()
  expect_salad_delivered(tab)
}

test "after a reload, a go has its misses, its aim, its hint and its replay" {
  set_time_limit(120s)
  tab = open_round(name: gently)
  for _ in 0..3 { throw_at_once(tab, unaimed) }
  aim_at(tab, Aim { angle: 10, speed: 20 })
  reload(tab)
  expect_round(tab, "Gently does it", "3 throws")
  expect tab.is_visible("Ask for a hint") and readings(tab) == ["42° left", "8.4 m/s"]
  tab.click("Replay")
  wait(5s)
  expect tab.texts(css(".contacts li")) == ["1 Hit the floor 3.87 s", "1 Hit the floor 3.87 s"]
  throw_at_once(tab, Aim { angle: -57, speed: 53 })
  expect tab.texts(css(".when")) == ["3.86 s", "3.86 s"]
  expect tab.is_visible("Round done in 4 throws.") and tab.count(css(".result .earned")) == 2
}

test "a go comes back with the lunch last thrown, its gray trails and its longer preview" {
  set_time_limit(3m)
  tab = open_round(name: against_the_spin)
  tab.click(css(".ticket strong", text: "Sandwich for Mina"))

  // This line across the ring meets the misses' trails, and the later dots of the preview.
  line = List.filled_by(300, step => (0.05 * F64(step) - 5.0, 5.4))
  aim_at(tab, Aim { angle: -30, speed: 80 })
  wait(400ms)
  fresh = colors_in(tab, "inside", line)
  for aim in [Aim { angle: -45, speed: 90 }, unaimed, Aim { angle: -30, speed: 80 }] {
    throw_at_once(tab, aim)
  }

  tab.click(css(".ticket strong", text: "Sandwich for Mina"))
  wait(400ms)
  before = colors_in(tab, "inside", line)
  expect before != fresh and not order_notes(tab).has("Delivered")
  reload(tab)
  wait(400ms)
  expect tab.texts(css("[aria-pressed=true] strong")) == ["Sandwich for Mina"]
  expect colors_in(tab, "inside", line) == before
}

test "asking for one round's hint doesn't give away another's" {
  set_time_limit(120s)
  tab = open_round()
  for round in [against_the_spin, gently] {
    tab.click(round)
    for _ in 0..3 { throw_at_once(tab, fumble) }
  }

  tab.click("Ask for a hint")
  expect tab.is_visible(css(".hint p"))
  tab.click(against_the_spin)
  expect tab.is_visible("Ask for a hint") and not tab.is_visible(css(".hint p"))
}

test "a winning throw that's left in the air earns its stars, and ends the go" {
  set_time_limit(120s)
  tab = open_round(name: against_the_spin)
  throw_at_once(tab, Aim { angle: -85, speed: 105 })
  throw_and_wait(tab, Aim { angle: 0, speed: 112 }, time: 500ms)
  expect tab.is_visible("In the air…") and total(tab) == ["★ 0 / 36"]
  if each(true, false) { reload(tab) } else { tab.click("Round 1: Next door") }
  expect_round(tab, "Next door", "0 throws")
  expect tab.count(css(".rounds button:nth-child(2) .earned")) == 3
  tab.click(against_the_spin)
  expect_round(tab, "Against the spin", "0 throws")
  expect order_notes(tab) == ["Catches up to 12.0 m/s", "Catches up to 13.0 m/s"]
}

test "two tabs keep both their goes and the old stars, and nonsense costs only the goes" {
  set_time_limit(3m)
  first = open_round()
  first.store(:local, "progress", `{"best":{"Next door":3}}`)
  second = open_round(name: rush_hour)
  first.click(gently)
  throw_at_once(first, unaimed)
  throw_at_once(second, soft_salad)
  for tab in [first, second] { reload(tab) }
  expect_round(first, "Gently does it", "1 throw")
  expect_salad_delivered(second)
  first.click(rush_hour)
  second.click(gently)
  expect_salad_delivered(first)
  expect_round(second, "Gently does it", "1 throw")

  for tab in [first, second] {
    expect total(tab) == ["★ 3 / 36"]
    tab.store(:local, "goes", "nonsense")
    reload(tab)
    expect_round(tab, "Against the spin", "0 throws")
    expect total(tab) == ["★ 3 / 36"]
  }
}

test "where two tabs play one round, a landing or a finished go doesn't undo a later throw" {
  set_time_limit(3m)
  first = open_round()
  second = open_round()
  throw_and_wait(first, lob, time: 200ms)
  throw_at_once(second, fumble)
  wait(2s)
  first.click("Play it again")
  reload(first)
  expect_round(first, "Next door", "1 throw")
  expect total(first) == ["★ 3 / 36"]
}

test "a go still lasts from round to round when the browser has no room to save it" {
  set_time_limit(120s)
  tab = open_round(name: rush_hour)
  tab.set_storage_full(true)
  throw_at_once(tab, soft_salad)
  tab.click(gently)
  throw_at_once(tab, unaimed)
  tab.click(rush_hour)
  expect_salad_delivered(tab)
  expect tab.has_text(role(:alert), "Your changes couldn't be saved on this device.")
}

const start_over = css(".standing button", text: "Start over")

test "Start over drops this round's go alone, and asks first only if a lunch has been delivered" {
  set_time_limit(3m)
  tab = open_round(name: gently)
  throw_at_once(tab, unaimed)
  tab.click(rush_hour)
  throw_at_once(tab, soft_salad)

  tab.click(start_over)
  expect tab.is_visible("Start this round over?")
  tab.press("t")
  tab.click("Keep playing")
  expect_salad_delivered(tab)
  reload(tab)
  expect_salad_delivered(tab)

  tab.click(start_over)
  tab.click(css("dialog button", text: "Start over"))
  for _ in 0..2 {
    expect_round(tab, "Rush hour", "0 throws")
    expect tab.count(css(".ticket:enabled")) == 4 and not order_notes(tab).has("Delivered")
    expect readings(tab) == ["42° left", "8.4 m/s"] and tab.is_disabled("Replay")
    reload(tab)
    expect_round(tab, "Next door", "0 throws")
    tab.click(rush_hour)
  }

  tab.click(gently)
  expect_round(tab, "Gently does it", "1 throw")
  tab.click(start_over)
  expect not tab.is_visible("Start this round over?")
  expect_round(tab, "Gently does it", "0 throws")
}

test "Start over is disabled before the first throw and in mid-flight, and leaves the keys working" {
  set_time_limit(120s)
  tab = open_round()
  for _ in 0..2 {
    expect tab.is_disabled(start_over)
    for _ in 0..2 {
      tab.press("t")
      expect tab.is_visible("In the air…") and tab.is_disabled(start_over)
      tab.press("r")
      expect tab.is_enabled(start_over)
    }

    tab.press_in(start_over, "enter")
  }
}
