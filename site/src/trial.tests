import test_tabs { BrowserTab, css, wait }
import ./rules/aim { Aim }
import ./rules/samples { fumble, lob }
import ./testing/colors { is_painted, minas_color }
import ./testing/drafting {
  make_picnic, open_draft, open_ticked_draft, set_figure, set_place, tick_draft,
}
import ./testing/reading { contact_lines, order_notes }
import ./testing/throwing { aim_at, throw_and_wait, throw_at_once }

with test_tabs

fn ticks(tab: BrowserTab) -> Int { tab.count(css(".tick")) }

test "a delivery ticks its lunch, until a change spoils the throw and after it's put right" {
  set_time_limit(3m)
  tab = open_draft()
  expect ticks(tab) == 0
  tick_draft(tab)
  expect contact_lines(tab) == ["1 Caught by Mina, at 9.4 m/s 1.10 s"] and ticks(tab) == 1
  tab.reload()
  expect ticks(tab) == 1

  tab.click("Add a tree")
  set_place(tab, 25)
  set_figure(tab, "Crown height", "4.0")
  set_figure(tab, "Crown radius", "1.5")
  expect ticks(tab) == 0
  tab.click("Try it")
  throw_at_once(tab, lob)
  expect contact_lines(tab) == ["1 Hit a tree 0.49 s"] and ticks(tab) == 0
  tab.click("Back to the draft")
  tab.click("Tree, 25° right")
  set_place(tab, -100)
  expect ticks(tab) == 1

  tab.click(css(".ticket"))
  for (limit, count) in [("9.3", 0), ("9.4", 1)] {
    set_figure(tab, "Limit", limit)
    expect ticks(tab) == count
  }
}

test "each lunch has its own tick, and Try it starts a new go" {
  set_time_limit(3m)
  tab = open_draft()
  make_picnic(tab)
  tab.click("Try it")
  tab.click(css(".ticket:nth-child(2)"))
  throw_at_once(tab, Aim { angle: -44, speed: 75 })
  expect tab.texts(css(".checklist li:has(.tick)")) == ["Pizza for you"]
  tab.click("Back to the draft")
  expect tab.texts(css(".ticket:has(.tick) strong")) == ["Pizza for you"]
  expect tab.texts(css(".progress")) == ["1 of 2 ticked. Deliver each lunch to share the round."]
  tab.click("Try it")
  expect order_notes(tab) == ["Catches up to 11.0 m/s", "Via lamp, up to 11.0 m/s"]
  expect tab.texts(css(".tally")) == ["0 throws so far."] and ticks(tab) == 1
}

test "another dish or neighbor keeps a lunch's figures and its tick, but your own needs a lamp" {
  set_time_limit(3m)
  tab = open_ticked_draft()
  tab.type("Dish", "Salad")
  tab.type("Owner", "Juno")
  expect tab.texts(css(".ticket:has(.tick) strong")) == ["Salad for Juno"]
  expect ["Place", "Side", "Limit"].map(name => tab.value(name)) == ["45", "right", "12.0"]

  // Juno doesn't skate in a homemade round.
  tab.click("Try it")
  throw_at_once(tab, lob)
  expect contact_lines(tab) == ["1 Caught by Juno, at 9.4 m/s 1.10 s"]

  tab.click("Back to the draft")
  tab.type("Owner", "You")
  expect ["Lamp place", "Side", "Lamp height"].map(name => tab.value(name)) == ["20", "left", "8.0"]
  expect ticks(tab) == 0 and tab.is_disabled("Share")
}

test "a tick waits for the landing, and counts even if the page is reloaded first" {
  tab = open_draft()
  tab.click("Try it")
  throw_and_wait(tab, lob, time: 400ms)
  expect ticks(tab) == 0
  if each(true, false) { tab.reload() } else { wait(2s) }
  expect ticks(tab) == 1
}

test "a trial previews the whole flight, and gives no hint or stars, whatever its title" {
  set_time_limit(3m)
  tab = open_draft()
  tab.type("Title", "Next door")
  tab.click("Try it")
  aim_at(tab, Aim { angle: -30, speed: 80 })
  wait(400ms)
  expect is_painted(tab, "inside", 2.05, 5.4, minas_color)
  throw_at_once(tab, lob)
  expect tab.is_visible("Round done in 1 throw.") and tab.count(css(".result .stars")) == 0
  tab.click("Play it again")
  for _ in 0..3 { throw_at_once(tab, fumble) }
  expect tab.count(css(".hint")) == 0
  tab.click("Start over")
  expect tab.stored(:local, "progress") is none and tab.stored(:local, "goes") is none
}

test "a draft with a clash or no title can't be tried" {
  tab = open_draft()
  set_place(tab, 13)
  expect tab.is_disabled("Try it")
  set_place(tab, 14)
  expect tab.is_enabled("Try it")
  tab.type("Title", "")
  expect tab.is_disabled("Try it")
}

test "a trial ends if another tab changes the draft, but not if it only ticks a lunch" {
  set_time_limit(3m)
  (first, second) = (open_draft(), open_draft())
  for tab in [first, second] { tab.click("Try it") }
  throw_at_once(second, lob)
  expect first.is_visible("Throw") and ticks(first) == 1
  second.click("Back to the draft")
  set_place(second, -90)
  expect first.value("Place") == "90" and ticks(first) == 0
}
