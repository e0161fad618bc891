// Every test that the page's parts don't overlap, run off the side or break a figure across lines.
import test_tabs { BrowserTab, css }
import ./rules/rounds { rounds }
import ./rules/samples { four_contacts, lob }
import ./testing/drafting { fill_draft, open_draft, set_place, tick_draft }
import ./testing/linking { get_link }
import ./testing/opening { open_round, screens, star_all_but }
import ./testing/throwing { throw_at_once }

with test_tabs

// On every screen, nothing in `unscrolled` runs off its side, and within each group no part
// overlaps another. All of these are selectors.
fn expect_no_overlaps(tab: BrowserTab, unscrolled: Str, groups: [Str]) {
  for (width, height) in screens {
    tab.resize(width, height)
    expect not tab.overflows_horizontally(css(unscrolled))
    for group in groups {
      boxes = tab.bounding_boxes(css(group))
      for index, box in boxes {
        expect boxes[..index].filter(earlier => earlier.overlaps(box)).is_empty()
      }
    }
  }
}

const parts = "h1, .total, hgroup, canvas, button:not(.outcome *), input, .reading, .outcome, .clock, .contacts, .arc-note"

// The outcome has parts of its own, which are checked against all the others in its place.
const finer_parts = parts.replace(".outcome,", ".verdict, .tally, .outcome button,")

fn expect_no_overlaps_in_round(tab: BrowserTab) {
  expect_no_overlaps(tab, "html, .launcher", [parts, finer_parts[..]])
}

test "no part of the page overlaps another or runs off the side, on any screen" {
  set_time_limit(5m)
  tab = open_round()

  // This makes the total of stars two digits wide.
  star_all_but(tab, [11])
  throw_at_once(tab, four_contacts)
  expect_no_overlaps_in_round(tab)
}

test "no part of a finished trial or shared round overlaps another or runs off the side" {
  set_time_limit(5m)
  tab = open_draft()
  tick_draft(tab)
  _ = get_link(tab)
  expect_no_overlaps_in_round(tab)
  tab.click("Shared round 1: My round")
  throw_at_once(tab, lob)
  expect_no_overlaps_in_round(tab)
}

test "no part of a full draft overlaps another or runs off the side, on any screen" {
  set_time_limit(5m)
  tab = open_draft()
  fill_draft(tab)
  tab.type("Stands on", "A tower")
  set_place(tab, 2)
  expect_no_overlaps(tab, "html, main button, .figure, .figure input", [
    "h1, canvas, button, input, select, .faults p",
  ])
}

test "in a window that's 1000 pixels wide, the total of stars is clear of the last round" {
  tab = open_round()
  tab.resize(1000, 700)
  expect not tab.bounding_box(css(".total")).overlaps(tab.bounding_box("Round 12: Rush hour"))
}

test "no speed is split across lines, on any screen" {
  set_time_limit(5m)
  tab = open_round(name: "Round 12: Rush hour")
  throw_at_once(tab, four_contacts)
  expect tab.texts(css(".ticket .unbroken")) == ["7.0 m/s", "9.0 m/s", "14.0 m/s", "11.0 m/s"]
  expect tab.texts(css(".verdict .unbroken, .inside .unbroken"))
    == ["9.7 m/s", "7.0 m/s", "9.7 m/s"]
  for (width, height) in screens {
    tab.resize(width, height)

    // Two lines of the smallest type are over 24 pixels high.
    expect tab.bounding_boxes(css(".unbroken")).all(box => box.height < 20.0)
    expect not tab.overflows_horizontally(css(".ticket"))
  }
}
