import test_tabs { BrowserTab, wait }
import ../rules/samples { lob }
import ../testing/colors { colors_in, is_like }
import ../testing/opening { open_round }
import ../testing/throwing { throw_at_once }

with test_tabs

// Round 1's soup is caught at (7.5, 8.4), and nothing else near there is blue.
fn shows_confetti(tab: BrowserTab) -> Bool {
  grid = List.filled_by(400, index => (4.5 + 0.3 * F64(index % 20), 5.4 + 0.3 * F64(index / 20)))
  colors_in(tab, "inside", grid).any(color => is_like(color, (36, 104, 220)))
}

test "a catch throws confetti for a moment, unless motion is reduced" {
  set_time_limit(3m)
  is_reduced = each(false, true)
  tab = open_round()
  tab.set_reduced_motion(is_reduced)
  throw_at_once(tab, lob)
  wait(400ms)
  expect shows_confetti(tab) != is_reduced
  wait(2s)
  expect not shows_confetti(tab)
}
