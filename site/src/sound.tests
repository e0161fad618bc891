import test_tabs { wait }
import ./helpers { open_round, order_notes, throw_and_wait }

type Listener { heard: List<List<F64>> = [] }

Listener is Speaker {
  fn sound(edit self, frequencies: [F64]) { @heard.push(frequencies) }
}

with test_tabs, Speaker = Listener {}

test "with the sound off, no note plays for a throw or a catch, and with it on, both have theirs" {
  is_skipped = each(false, true)
  tab = open_round()
  for is_on in [false, true] {
    tab.click(if is_on { "Turn sound on" } else { "Turn sound off" })
    throw_and_wait(tab, 15, 99, time: 400ms)
    expect Speaker.heard == if is_on { [[330.0, 494.0]] } else { [] }
    if is_skipped { tab.click("Skip") }
    wait(2s)
    expect order_notes(tab) == ["Delivered"]
    expect Speaker.heard == if is_on { [[330.0, 494.0], [523.0, 659.0, 784.0, 1047.0]] } else { [] }
    tab.click("Play it again")
  }
}
