// A go at a round lasts, wherever the player goes meanwhile.
import test_tabs { BrowserTab, css }
import ./helpers { open_round, order_notes, throw_at_once }

with test_tabs

const gently = "Round 3: Gently does it"
const rush_hour = "Round 12: Rush hour"

fn expect_round(tab: BrowserTab, title: Str, throws: Str) {
  expect tab.texts(css("h2")) == [title]
  expect tab.texts(css(".tally")).map(tally => tally.cut('.').0) == ["{throws} so far"]
}

fn expect_salad_delivered(tab: BrowserTab) {
  expect_round(tab, "Rush hour", "1 throw")
  expect order_notes(tab)[0] == "Delivered" and tab.is_disabled(css(".ticket:first-child"))
  expect tab.texts(css("[aria-pressed=true] strong")) == ["Fish pie for Zora"]
}

test "a delivery lasts through a click on its round, a visit to another, and a reload" {
  set_time_limit(120s)
  tab = open_round(name: rush_hour)
  throw_at_once(tab, -90, 61)
  tab.click(rush_hour)
  expect_salad_delivered(tab)
  tab.click(gently)
  tab.click(rush_hour)
  expect_salad_delivered(tab)
  tab.reload()
  expect_salad_delivered(tab)
}
