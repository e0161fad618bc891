import test_tabs { BrowserTab, css }
import ./rules/aim { Aim }
import ./rules/samples { lob, picnic, picnic_throws, unaimed }
import ./testing/drafting { open_draft, set_figure, set_place, tick_draft }
import ./testing/linking { get_link, link_to, remove, replaced, shelf_of, soup_link }
import ./testing/opening { open_at, screens }
import ./testing/reading { expect_round }
import ./testing/throwing { throw_at_once }

with test_tabs

fn share_two_next_doors() -> (Text, Text) {
  maker = open_draft()
  maker.type("Title", "Next door")
  tick_draft(maker)
  first = get_link(maker)
  maker.click("Back to the draft")
  set_place(maker, 60)
  set_figure(maker, "Limit", "13.0")
  maker.click("Try it")
  throw_at_once(maker, Aim { angle: 0, speed: 112 })
  (first, get_link(maker, message: replaced))
}

fn expect_one_miss_in_round_1(tab: BrowserTab) {
  expect_round(tab, "Next door", "1 throw")
  expect tab.is_visible("Round 1 of 12") and tab.count(css(".rounds .earned")) == 0
}

test "three rounds with one title are kept apart, and removing one leaves the others" {
  set_time_limit(5m)
  (first, second) = share_two_next_doors()
  tab = open_at("/", browser: "friend")
  throw_at_once(tab, unaimed)
  for link in [first, second] { tab.visit(link) }
  tab.click("Shared round 1: Next door")
  throw_at_once(tab, lob)
  tab.click("Shared round 2: Next door")
  expect_round(tab, "Next door", "0 throws")
  expect shelf_of(tab) == ["Next door 3", "> Next door 0"]

  tab.click("Round 1: Next door")
  tab.reload()
  expect_one_miss_in_round_1(tab)
  remove(tab, "1: Next door", answer: "Keep it")
  expect shelf_of(tab) == ["Next door 3", "Next door 0"]
  remove(tab, "1: Next door")
  tab.reload()
  expect shelf_of(tab) == ["Next door 0"]
  expect_one_miss_in_round_1(tab)
  tab.click("Shared round 1: Next door")
  expect_round(tab, "Next door", "0 throws")
  expect tab.texts(css(".ticket small")) == ["Catches up to 13.0 m/s"]

  tab.visit(first)
  expect shelf_of(tab) == ["Next door 0", "> Next door 0"]
}

test "every tab leaves a round that's removed, and its go is gone" {
  set_time_limit(3m)
  link = link_to(picnic, picnic_throws)
  (first, second) = (open_at("/"), open_at("/"))
  throw_at_once(first, unaimed)
  for tab in [first, second] { tab.visit(link) }
  throw_at_once(second, Aim { angle: -20, speed: 115 })

  // This question is about the picnic, so its answer mustn't drop the go at round 1.
  second.click("Start over")
  remove(first, "1: Zoë's picnic & pie #2")
  second.click(css("dialog button", text: "Start over"))
  for tab in [first, second] {
    expect_one_miss_in_round_1(tab)
    tab.reload()
    expect shelf_of(tab).is_empty()
  }

  second.visit(link)
  expect_round(second, "Zoë's picnic & pie #2", "0 throws")
}

test "many shared rounds with the widest titles fit every screen, with the chosen one in sight" {
  set_time_limit(5m)
  tab = open_at("/")
  tab.resize(320, 568)
  for number in 0..8 { tab.visit(soup_link("W".repeat(39) + "{number}")) }

  chosen = tab.bounding_box(css(".shelf li:has([aria-current=step])"))
  expect 0.0 <= chosen.x and chosen.x + chosen.width <= 320.0
  for (width, height) in screens {
    tab.resize(width, height)
    expect not tab.overflows_horizontally(css("html, h2"))
    expect tab.bounding_box(css(".shelf")).height < 60.0
    tab.click("Shared round 1: {"W".repeat(39)}0")
    expect_beside_make_a_round(tab, F64(width))
    tab.click("Shared round 8: {"W".repeat(39)}7")
    expect_beside_make_a_round(tab, F64(width))
  }
}

// The chosen round and its Remove are wholly in sight, and level with Make a round.
fn expect_beside_make_a_round(tab: BrowserTab, width: F64) {
  make = tab.bounding_box("Make a round")
  boxes = tab.bounding_boxes(css(".shelf li:has([aria-current=step]) button"))
  expect boxes.size == 2
  for box in boxes {
    expect make.x + make.width <= box.x and box.x + box.width <= width
    expect (box.y + box.height / 2.0 - (make.y + make.height / 2.0)).abs() < 1.0
  }
}

test "on a phone, a link with a long title opens in one row with Make a round" {
  set_time_limit(3m)
  title = "Zoë's picnic & pie #2"
  maker = open_draft()
  maker.type("Title", title)
  tick_draft(maker)

  friend = open_at("/", browser: "friend")
  friend.resize(390, 800)
  for link in [get_link(maker), link_to(picnic, picnic_throws)] {
    friend.visit(link)
    expect_beside_make_a_round(friend, 390.0)
    expect friend.texts(css("h2")) == [title] and not friend.overflows_horizontally(css("html, h2"))
  }

  // The row shows that there's another round before the chosen one.
  first = friend.bounding_box("Remove shared round 1: {title}")
  expect first.x + first.width >= friend.bounding_box(css(".shelf")).x + 10.0
}
