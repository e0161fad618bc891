// A round opens with both views and Throw on a phone's screen.
import test_tabs { BrowserTab, css }
import ./helpers { link_to, open_at }
import ./rules/aim { Aim }
import ./rules/design { Design }
import ./rules/samples { soup_for }

with test_tabs

fn open_phone(has_touch: Bool) -> BrowserTab {
  tab = open_at("/", has_touch: has_touch)
  tab.resize(390, 800)
  tab
}

fn expect_all_in_sight(tab: BrowserTab) {
  boxes = tab.bounding_boxes(css("canvas, #throw"))
  expect boxes.size == 3
  for box in boxes { expect 0.0 <= box.y and box.y + box.height <= 800.0 }
}

const banquet = Design {
  title: "Lunch for everybody on the far side, OK?",
  lunches: [
    soup_for(:mina, 45),
    soup_for(:odile, -45, limit: 160),
    soup_for(:priya, 90, limit: 160),
    soup_for(:wen, -90, limit: 160),
  ],
}

const banquet_throws: List<Aim?> = [
  Aim { angle: 15, speed: 99 },
  Aim { angle: -90, speed: 60 },
  Aim { angle: -84, speed: 63 },
  Aim { angle: -90, speed: 60 },
]

test "a link with four lunches and a long title fits a touch screen, and so do rounds 1 and 12" {
  set_time_limit(3m)
  tab = open_phone(true)
  tab.visit(link_to(banquet, banquet_throws))
  expect tab.texts(css("h2")) == [banquet.title]
  expect_all_in_sight(tab)
  for round in ["Round 1: Next door", "Round 12: Rush hour"] {
    tab.tap(round)
    expect_all_in_sight(tab)
  }
}
