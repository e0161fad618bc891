// Every test that both views and Throw fit on the screen together. On any screen they do once it's
// scrolled to them, and on a tall phone they do as a round opens.
import test_tabs { BrowserTab, css, open_tab }
import ./rules/aim { Aim }
import ./rules/design { Design, Lunch }
import ./rules/rounds { rounds }
import ./rules/samples { lob, picnic, picnic_throws, soup_for }
import ./testing/gestures { scroll_to_foot }
import ./testing/linking { link_to, soup_link }
import ./testing/opening { open_at, open_round, screens }
import ./testing/throwing { throw_at_once }

with test_tabs

// The height from the top of the highest to the foot of the lowest, of both views and Throw.
fn height_of_play(tab: BrowserTab) -> F64 {
  boxes = tab.bounding_boxes(css("canvas, #throw"))
  top = boxes.map(box => box.y).min() else panic("the page has no views")
  boxes.map(box => box.y + box.height - top).max() else panic("the page has no views")
}

test "both views and the Throw button fit together on every screen, with few lunches or many" {
  set_time_limit(5m)
  tab = open_round()
  for round in ["Round 1: Next door", "Round 5: The orchard", "Round 12: Rush hour"] {
    tab.click(round)
    for (width, height) in screens {
      tab.resize(width, height)
      expect height_of_play(tab) <= F64(height)
    }
  }
}

test "on a short phone, the outside view and Throw are under the inside view, and fit with it" {
  tab = open_tab("/")
  tab.resize(360, 640)
  tab.click("Round 12: Rush hour")
  expect not tab.overflows_horizontally(css("html"))
  top = tab.bounding_box(css(".inside canvas")).y
  for target in [css(".outside canvas"), css("#throw")] {
    box = tab.bounding_box(target)
    expect top < box.y and box.y + box.height - top <= 640.0
  }
}

fn open_phone(has_touch: Bool) -> BrowserTab {
  tab = open_at("/", has_touch: has_touch)
  tab.resize(390, 800)
  tab
}

fn expect_all_in_sight(tab: BrowserTab) {
  boxes = tab.bounding_boxes(css("canvas, #throw"))
  expect boxes.size == 3
  for box in boxes { expect 0.0 <= box.y and box.y + box.height <= 800.0 }
}

const banquet = Design {
  title: "Lunch for everybody on the far side, OK?",
  lunches: [
    soup_for(:mina, 45),
    soup_for(:odile, -45, limit: 160),
    soup_for(:priya, 90, limit: 160),
    soup_for(:wen, -90, limit: 160),
  ],
}

const banquet_throws: List<Aim?> = [
  lob,
  Aim { angle: -90, speed: 60 },
  Aim { angle: -84, speed: 63 },
  Aim { angle: -90, speed: 60 },
]

test "a link with four lunches and a long title fits a touch screen, and so do rounds 1 and 12" {
  set_time_limit(3m)
  tab = open_phone(true)
  tab.visit(link_to(banquet, banquet_throws))
  expect tab.texts(css("h2")) == [banquet.title]
  expect_all_in_sight(tab)
  for round in ["Round 1: Next door", "Round 12: Rush hour"] {
    tab.tap(round)
    expect_all_in_sight(tab)
  }
}

test "on a tall phone, a friend's links open at the top of the page, with Throw in sight" {
  set_time_limit(3m)
  tab = open_phone(each(false, true))
  for link in [soup_link(picnic.title), link_to(picnic, picnic_throws)] {
    tab.visit(link)
    expect tab.texts(css("h2")) == [picnic.title] and tab.bounding_box(css("h1")).y >= 0.0
    expect_all_in_sight(tab)
  }
}

// The controls are as large as in a window that has room to spare, and no picture is smaller than
// those whose digits are tested.
fn expect_fit(tab: BrowserTab) {
  expect_all_in_sight(tab)
  expect not tab.overflows_horizontally(css("html, h2"))
  expect tab.bounding_boxes(css("canvas")).all(box => box.width >= 146.0)
  controls = css(".ticket, .launcher :is(button, input)")
  sizes = tab.bounding_boxes(controls).map(box => (box.width, box.height))
  tab.resize(390, 1200)
  expect tab.bounding_boxes(controls).map(box => (box.width, box.height)) == sizes
  expect tab.bounding_box(css(".inside canvas")).width == 370.0
  tab.resize(390, 800)
}

test "each of the twelve fits a tall phone, with a touch screen or without" {
  set_time_limit(3m)
  tab = open_phone(each(false, true))
  for index, round in rounds {
    tab.click("Round {index + 1}: {round.title}")
    expect_fit(tab)
  }
}

// Wide letters, the widest characters of all, and words that take a line each.
const titles: List<Text> = [
  "I",
  "W".repeat(40),
  "{"W".repeat(9)} ".repeat(4),
  "🥐".repeat(40),
  "﷽".repeat(40),
  "{"‱".repeat(7)} ".repeat(5),
]

test "a shared round fits a tall phone, whatever its title and lunches" {
  set_time_limit(3m)
  tab = open_phone(each(false, true))
  lunches = banquet.lunches.map(lunch => Lunch { ..lunch, dish: :sandwich })
  for title in titles {
    for count in 1..=4 {
      tab.visit(link_to(Design { title, lunches: lunches[..count] }, banquet_throws[..count]))
      expect tab.count(css(".ticket")) == count
      expect_fit(tab)
    }
  }
}

test "a round that's reached from the foot of the page fits a tall phone" {
  set_time_limit(3m)
  tab = open_phone(each(false, true))
  throw_at_once(tab, lob)
  scroll_to_foot(tab)
  tab.click("Next round")
  expect_fit(tab)
}
