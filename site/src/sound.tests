import test_tabs { css, wait }
import ./rules/samples { four_contacts, lob }
import ./testing/opening { open_round }
import ./testing/reading { order_notes }
import ./testing/throwing { throw_and_wait, throw_at_once }

type Listener { heard: List<List<F64>> = [] }

Listener is Speaker {
  fn sound(edit self, frequencies: [F64]) { @heard.push(frequencies) }
}

with test_tabs, Speaker = Listener {}

test "with the sound off, no note plays for a throw or a catch, and with it on, both have theirs" {
  is_skipped = each(false, true)
  tab = open_round()
  for is_on in [false, true] {
    tab.click(if is_on { "Turn sound on" } else { "Turn sound off" })
    throw_and_wait(tab, lob, time: 400ms)
    expect Speaker.heard == if is_on { [[330.0, 494.0]] } else { [] }
    if is_skipped { tab.click("Skip") }
    wait(2s)
    expect order_notes(tab) == ["Delivered"]
    expect Speaker.heard == if is_on { [[330.0, 494.0], [523.0, 659.0, 784.0, 1047.0]] } else { [] }
    tab.click("Play it again")
  }
}

const throw_notes: List<F64> = [330.0, 494.0]
const floor_notes: List<F64> = [147.0, 110.0]

// The salad passes Zora, passes you, is too fast for Odile, and hits the floor.
const contact_notes: List<List<F64>> = [[440.0], [440.0], [466.0, 349.0], floor_notes]

test "each contact has its notes, in a flight and in its replay, but only with the sound on" {
  set_time_limit(3m)
  is_on = each(true, false)
  tab = open_round(name: "Round 12: Rush hour")
  if not is_on { tab.click("Turn sound off") }
  throw_and_wait(tab, four_contacts, time: 10s)
  flight_notes: List<List<F64>> = [throw_notes] + contact_notes
  expect Speaker.heard == if is_on { flight_notes } else { [] }
  expect tab.count(css(".inside .contacts li")) == 4
  tab.click("Replay")
  wait(10s)
  expect Speaker.heard == if is_on { flight_notes + contact_notes } else { [] }
}

test "a flight that's skipped has only the notes of its throw and its ending" {
  is_on = each(true, false)
  tab = open_round(name: "Round 12: Rush hour")
  if not is_on { tab.click("Turn sound off") }
  throw_at_once(tab, four_contacts)
  wait(1s)
  expect Speaker.heard == if is_on { [throw_notes, floor_notes] } else { [] }
  expect tab.count(css(".inside .contacts li")) == 4
}
