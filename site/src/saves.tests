// What the browser has saved still opens, whichever release wrote it and whatever else is damaged.
import test_tabs { css }
import ./rules/aim { Aim }
import ./rules/design { Design }
import ./rules/draft { first_draft }
import ./rules/samples { fumble, lob, soft_salad }
import ./testing/drafting { open_ticked_draft, set_figure }
import ./testing/linking { get_link, replaced, shelf_of, soup_link }
import ./testing/opening { open_at }
import ./testing/reading { expect_round, order_notes, total }
import ./testing/throwing { throw_at_once }

with test_tabs

test "a saved draft that makes no sense gives a new one, and costs no stars or shared round" {
  set_time_limit(3m)
  tab = open_ticked_draft()
  _ = get_link(tab)
  tab.click("Round 1: Next door")
  throw_at_once(tab, lob)
  tab.store(:local, "draft", "nonsense")
  tab.reload()
  tab.click("Make a round")
  expect tab.value("Title") == "My round" and tab.count(css(".tick")) == 0
  expect tab.texts(css(".ticket strong")) == ["Miso soup for Mina"]
  expect total(tab) == ["★ 3 / 36"] and shelf_of(tab) == ["My round 0"]
}

// These are the very keys and texts that the page saved in January 2027. Its player had shared a
// draft, won round 1, delivered round 12's salad and turned the sound off. They had then missed
// once in a friend's "Begun", and opened a link to "Unplayed".
const earlier_save = [
  (
    "draft",
    `{"design":{"title":"My round","lunches":[{"dish":"soup","owner":{"neighbor":{"person":"mina","bearing":45,"limit":120}}}],"things":[]},"throws":[{"angle":15,"speed":99}]}`,
  ),
  ("goes", `{"throws":{"Rush hour":[{"lunch":0,"aim":{"angle":-90,"speed":61}}]}}`),
  ("muted", "true"),
  (
    "opened/000001/round=CPZSGHsiZGVzaWduIjp7InRpdGxlIjoiVW5wbGF5ZWQiLCJsdW5jaGVzIjpbeyJkaXNoIjoic291cCIsIm93bmVyIjp7Im5laWdoYm9yIjp7InBlcnNvbiI6Im1pbmEiLCJiZWFyaW5nIjo0NSwibGltaXQiOjEyMH19fV0sInRoaW5ncyI6W119LCJ0aHJvd3MiOlt7ImFuZ2xlIjoxNSwic3BlZWQiOjk5fV19",
    "",
  ),
  ("progress", `{"best":{"Next door":3}}`),
  (
    "shelf",
    `{"rounds":[[{"title":"My round","lunches":[{"dish":"soup","owner":{"neighbor":{"person":"mina","bearing":45,"limit":120}}}],"things":[]},{"hints":[{"angle":15,"speed":99}],"stars":0,"go":[]}],[{"title":"Begun","lunches":[{"dish":"soup","owner":{"neighbor":{"person":"mina","bearing":45,"limit":120}}}],"things":[]},{"hints":[{"angle":15,"speed":99}],"stars":0,"go":[{"lunch":0,"aim":{"angle":90,"speed":10}}]}]],"last_shared":{"title":"My round","lunches":[{"dish":"soup","owner":{"neighbor":{"person":"mina","bearing":45,"limit":120}}}],"things":[]}}`,
  ),
]

test "an earlier release's stars, goes, sound, draft and shared rounds all open in a new tab" {
  set_time_limit(3m)
  old_tab = open_at("/")
  for (key, text) in earlier_save { old_tab.store(:local, key, text) }
  old_tab.close()

  tab = open_at("/")
  expect tab.is_visible("Round 2 of 12") and total(tab) == ["★ 3 / 36"]
  expect tab.is_visible("Turn sound on")
  expect shelf_of(tab) == ["My round 0", "Begun 0", "Unplayed 0"]
  tab.click("Round 12: Rush hour")
  expect_round(tab, "Rush hour", "1 throw")
  expect order_notes(tab)[0] == "Delivered"
  tab.click("Shared round 2: Begun")
  expect_round(tab, "Begun", "1 throw")

  tab.click("Make a round")
  set_figure(tab, "Limit", "11.0")
  _ = get_link(tab, message: replaced)
  expect shelf_of(tab) == ["My round 0", "Begun 0", "Unplayed 0"]
}

test "playing saves the very keys and texts that an earlier release did, so it can read them" {
  set_time_limit(3m)
  tab = open_ticked_draft()
  _ = get_link(tab)
  tab.click("Round 1: Next door")
  throw_at_once(tab, lob)
  tab.click("Round 12: Rush hour")
  throw_at_once(tab, soft_salad)
  tab.click("Turn sound off")
  tab.visit(soup_link("Begun"))
  throw_at_once(tab, fumble)
  tab.visit(soup_link("Unplayed"))
  expect tab.stored_keys(:local).size == earlier_save.size
  for (key, text) in earlier_save { expect tab.stored(:local, key) == text }
}
