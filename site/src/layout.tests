// Where things are on the page, on screens of every shape.
import test_tabs { BrowserTab, css, wait }
import ./rules/rounds { rounds }
import ./rules/samples { four_contacts, lob, solution_of }
import ./testing/drafting { tick_draft }
import ./testing/linking { get_link }
import ./testing/opening { open_round, screens, star_all_but }
import ./testing/reading { readings }
import ./testing/throwing { throw_at_once }

with test_tabs

// Where each thing to aim or throw with is, measured from the heading so that scrolling is left
// out.
fn places_of_controls(tab: BrowserTab) -> List<(F64, F64)> {
  heading = tab.bounding_box(css("h1"))
  tab.bounding_boxes(css(".ticket, .inside canvas, .launcher button, .launcher input"))
    .map(box => ((box.x - heading.x).round(), (box.y - heading.y).round()))
}

test "nothing that's used to aim or throw moves during a round, on any screen" {
  set_time_limit(10m)
  (width, height) = screens[each(0..screens.size)]
  tab = open_round(name: "Round 12: Rush hour")
  tab.set_frame_rate(2)
  tab.resize(width, height)
  places = places_of_controls(tab)
  always(
    () => places_of_controls(tab) == places,
    () => {
      // The first throw has four contacts, and the rest deliver every lunch.
      throw_at_once(tab, four_contacts)
      for order in rounds[11].orders { throw_at_once(tab, solution_of(order)) }
    },
  )

  expect tab.count(css(".result")) == 1
}

test "on a tablet, a second tap on the speed's button doesn't throw" {
  set_time_limit(120s)
  tab = open_round(name: "Round 12: Rush hour")
  tab.resize(820, 1100)

  // This throw has four contacts, whose list goes at the first tap.
  throw_at_once(tab, four_contacts)
  button = tab.bounding_box("Throw harder")
  for _ in 0..2 {
    tab.point_at(css("html"), button.x + button.width / 2.0, button.y + button.height / 2.0)
    tab.pointer_down()
    tab.pointer_up()
    wait(1s)
  }

  expect readings(tab) == ["79° left", "9.3 m/s"]
  expect tab.texts(css(".verdict strong")) == ["Too fast!"]
}

test "in a window that's 1000 pixels wide, the total of stars is clear of the last round" {
  tab = open_round()
  tab.resize(1000, 700)
  expect not tab.bounding_box(css(".total")).overlaps(tab.bounding_box("Round 12: Rush hour"))
}

const parts = "h1, .total, hgroup, canvas, button:not(.outcome *), input, .reading, .outcome, .clock, .contacts, .arc-note"

// The outcome has parts of its own, which are checked against all the others in its place.
const finer_parts = parts.replace(".outcome,", ".verdict, .tally, .outcome button,")

test "no part of the page overlaps another or runs off the side, on any screen" {
  set_time_limit(5m)
  tab = open_round()

  // This makes the total of stars two digits wide.
  star_all_but(tab, [11])
  throw_at_once(tab, four_contacts)
  expect_no_overlaps(tab)
}

test "nor does any once a trial or a shared round is done" {
  set_time_limit(5m)
  tab = open_round(name: "Make a round")
  tick_draft(tab)
  _ = get_link(tab)
  expect_no_overlaps(tab)
  tab.click("Shared round 1: My round")
  throw_at_once(tab, lob)
  expect_no_overlaps(tab)
}

fn expect_no_overlaps(tab: BrowserTab) {
  for (width, height) in screens {
    tab.resize(width, height)
    expect not tab.overflows_horizontally(css("html, .launcher"))
    for boxes in [tab.bounding_boxes(css(parts)), tab.bounding_boxes(css(finer_parts))] {
      for index, box in boxes {
        expect boxes[..index].filter(earlier => earlier.overlaps(box)).is_empty()
      }
    }
  }
}

// The height from the top of the highest to the foot of the lowest, of both views and Throw.
fn height_of_play(tab: BrowserTab) -> F64 {
  boxes = tab.bounding_boxes(css("canvas, #throw"))
  top = boxes.map(box => box.y).min() else panic("the page has no views")
  boxes.map(box => box.y + box.height - top).max() else panic("the page has no views")
}

test "on a phone that's on its side, both views and the Throw button fit on the screen together" {
  tab = open_round()
  tab.resize(844, 390)
  expect height_of_play(tab) <= 390.0
}

test "both views and the Throw button fit together on every screen, with few lunches or many" {
  set_time_limit(5m)
  tab = open_round()
  for round in ["Round 1: Next door", "Round 5: The orchard", "Round 12: Rush hour"] {
    tab.click(round)
    for (width, height) in screens {
      tab.resize(width, height)
      expect height_of_play(tab) <= F64(height)
    }
  }
}

test "no speed is split across lines, on any screen" {
  set_time_limit(5m)
  tab = open_round(name: "Round 12: Rush hour")
  throw_at_once(tab, four_contacts)
  expect tab.texts(css(".ticket .unbroken")) == ["7.0 m/s", "9.0 m/s", "14.0 m/s", "11.0 m/s"]
  expect tab.texts(css(".verdict .unbroken, .inside .unbroken"))
    == ["9.7 m/s", "7.0 m/s", "9.7 m/s"]
  for (width, height) in screens {
    tab.resize(width, height)

    // Two lines of the smallest type are over 24 pixels high.
    expect tab.bounding_boxes(css(".unbroken")).all(box => box.height < 20.0)
    expect not tab.overflows_horizontally(css(".ticket"))
  }
}
