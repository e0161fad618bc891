import test_tabs { BrowserTab, css, open_tab }
import ./rules/aim { Aim }
import ./rules/samples { fumble, lob, solution_of }
import ./testing/opening { open_round, star_all_but }
import ./testing/reading { order_notes, total }
import ./testing/throwing { throw_at_once }

with test_tabs

fn finish_first_round(tab: BrowserTab, misses: Int) {
  for _ in 0..misses { throw_at_once(tab, fumble) }
  throw_at_once(tab, lob)
}

fn finish_round(tab: BrowserTab, index: Int) {
  for order in rounds[index].orders { throw_at_once(tab, solution_of(order)) }
}

fn stars_in(tab: BrowserTab, place: Str) -> Int { tab.count(css("{place} .earned")) }

test "fewer throws earn more stars, and the best result is kept" {
  set_time_limit(120s)
  tab = open_round()
  finish_first_round(tab, 3)
  expect tab.is_visible("Round done in 4 throws.") and stars_in(tab, ".result") == 2
  tab.click("Play it again")
  expect order_notes(tab) == ["Catches up to 12.0 m/s"]
  expect tab.texts(css(".tally")) == ["0 throws so far. Three stars for 3 or fewer."]
  finish_first_round(tab, 2)
  expect stars_in(tab, ".result") == 3
  tab.click("Play it again")
  finish_first_round(tab, 6)
  expect stars_in(tab, ".result") == 1 and stars_in(tab, ".rounds") == 3

  tab.reload()
  expect tab.texts(css("h2")) == ["Against the spin"]
  expect stars_in(tab, ".rounds button:first-child") == 3
  expect total(tab) == ["★ 3 / 36"]
}

test "a replay adds no throw, and half a round earns no stars" {
  tab = open_round(name: "Round 2: Against the spin")
  throw_at_once(tab, Aim { angle: -90, speed: 95 })
  tab.click("Replay")
  tab.type("Time since the throw", "220")
  expect tab.texts(css(".tally")) == ["1 throw so far. Three stars for 6 or fewer."]
  expect total(tab) == ["★ 0 / 36"]
}

test "two tabs keep each other's stars" {
  set_time_limit(120s)
  first = open_round()
  second = open_round(name: "Round 9: Boomerang")
  finish_first_round(first, 3)
  throw_at_once(second, Aim { angle: -38, speed: 69 })
  first.reload()
  expect total(first) == ["★ 5 / 36"]
}

test "saved progress that makes no sense is ignored" {
  tab = open_tab("/")
  tab.store(:local, "progress", `{"best": {"Next door": 99}}`)
  tab.reload()
  expect tab.texts(css("h2")) == ["Next door"] and total(tab) == ["★ 0 / 36"]
}

test "a hint is offered after three misses with one lunch" {
  tab = open_round(name: "Round 2: Against the spin")
  for _ in 0..3 {
    expect not tab.is_visible("Ask for a hint")
    throw_at_once(tab, fumble)
  }

  tab.click("Ask for a hint")
  expect tab.texts(css(".hint p")) == ["Aim 85° left, at between 10 and 11 m/s."]
  tab.click(css(".ticket strong", text: "Sandwich for Mina"))
  expect not tab.is_visible("Ask for a hint")
}

test "a hint gives the angle, and the whole speeds on each side of one that delivers" {
  set_time_limit(120s)
  (round, lunch, hint) = each(
    ("Round 7: The lookout", "Fish pie for Zora", "Aim 31° left, at between 9 and 10 m/s."),
    (
      "Round 2: Against the spin",
      "Sandwich for Mina",
      "Aim straight up, at between 11 and 12 m/s.",
    ),
  )
  tab = open_round(name: round)
  tab.click(css(".ticket strong", text: lunch))
  for _ in 0..3 { throw_at_once(tab, fumble) }
  tab.click("Ask for a hint")
  expect tab.texts(css(".hint p")) == [hint]
}

test "the whole game can be played through" {
  set_time_limit(120s)
  tab = open_round()
  for index, round in rounds {
    if index > 0 { tab.click("Next round") }
    expect tab.texts(css("h2")) == [round.title] and tab.count(css(".finale")) == 0
    finish_round(tab, index)
  }

  expect tab.texts(css(".finale")) == ["The whole ring has had lunch! You have 36 of 36 stars."]
  tab.click("Back to round 1")
  expect tab.texts(css("h2")) == ["Next door"]
}

test "after the last round, the game goes back to one that was skipped" {
  tab = open_round(name: "Round 12: Rush hour")
  finish_round(tab, 11)
  expect tab.count(css(".finale")) == 0
  tab.click("Next round")
  expect tab.texts(css("h2")) == ["Next door"]
}

test "finishing a round that was skipped can finish the game" {
  tab = open_tab("/")
  star_all_but(tab, [2])
  finish_round(tab, 2)
  expect tab.texts(css(".finale")) == ["The whole ring has had lunch! You have 14 of 36 stars."]
}

test "the ending comes when every round has stars and not before, whichever is last" {
  set_time_limit(5m)
  last = each(0..12)
  other = (last + 5) % 12
  tab = open_tab("/")
  star_all_but(tab, [last, other])
  for index in [other, last] {
    tab.click("Round {index + 1}: {rounds[index].title}")
    finish_round(tab, index)
    expect tab.count(css(".result")) == 1
    expect tab.count(css(".finale")) == if index == last { 1 } else { 0 }
  }
}
