// Makes drafts.
import json
import test_tabs { BrowserTab }
import ../rules/draft { Draft }
import ../rules/samples { lob }
import ./opening { open_round }
import ./throwing { throw_at_once }

pub fn open_draft(has_touch: Bool = false) -> BrowserTab {
  open_round(name: "Make a round", has_touch: has_touch)
}

// Tries a draft whose soup is still where it was, and delivers it. The tab stays in the trial.
pub fn tick_draft(tab: BrowserTab) {
  tab.click("Try it")
  throw_at_once(tab, lob)
}

// A new draft, whose soup has been delivered once.
pub fn open_ticked_draft() -> BrowserTab {
  tab = open_draft()
  tick_draft(tab)
  tab.click("Back to the draft")
  tab
}

// Puts a whole draft in place, as another tab would.
pub fn store_draft(tab: BrowserTab, draft: Draft) { tab.store(:local, "draft", json.encode(draft)) }

pub fn set_figure(tab: BrowserTab, name: Str, figure: Str) {
  tab.type(name, figure)
  tab.press("enter")
}

pub fn set_place(tab: BrowserTab, degrees: Int, name: Str = "Place") {
  set_figure(tab, name, "{degrees.abs()}")
  tab.type("Side", if degrees < 0 { "left" } else { "right" })
}

// Makes "Zoë's picnic & pie #2" out of a new draft, by its figures.
pub fn make_picnic(tab: BrowserTab) {
  tab.type("Title", "Zoë's picnic & pie #2")
  tab.type("Dish", "Fish pie")
  tab.type("Owner", "Zora")
  tab.type("Stands on", "A tower")
  set_figure(tab, "Tower height", "3.0")
  set_place(tab, 80)
  set_figure(tab, "Limit", "11")
  tab.click("Add a lunch")
  tab.type("Dish", "Pizza")
  tab.type("Owner", "You")
  set_place(tab, -20, name: "Lamp place")
  set_figure(tab, "Lamp height", "8.0")
  tab.click("Add a spoke")
  set_place(tab, -120)
  set_figure(tab, "Open from", "2.0")
  set_figure(tab, "Open to", "7.0")
  tab.click("Add a tree")
  set_place(tab, 40)
  set_figure(tab, "Crown height", "2.0")
  set_figure(tab, "Crown radius", "1.0")
}

// Adds as many lunches and things as a new draft has room for.
pub fn fill_draft(tab: BrowserTab) {
  for _ in 0..3 {
    for noun in ["tree", "spoke", "lunch"] { tab.click("Add a {noun}") }
  }
}
