import json
import test_tabs { BrowserTab, css, wait }
import ./rules/draft { Draft }
import ./rules/samples { fumble, picnic }
import ./testing/colors { is_painted, minas_color }
import ./testing/drafting { fill_draft, make_picnic, open_draft, set_figure, set_place }
import ./testing/reading { readings }
import ./testing/throwing { throw_at_once }

with test_tabs

fn faults(tab: BrowserTab) -> List<Text> { tab.texts(css(".faults p")) }

fn values(tab: BrowserTab, names: [Str]) -> List<Text> { names.map(name => tab.value(name)) }

test "a new draft has soup for Mina, and a reload comes back to it as it was changed" {
  tab = open_draft()
  expect values(tab, ["Title", "Dish", "Owner", "Place", "Side", "Limit", "Stands on"])
    == ["My round", "soup", "mina", "45", "right", "12.0", "floor"]
  tab.click("Move left")
  tab.click("Limit: more")
  tab.reload()
  expect values(tab, ["Place", "Limit"]) == ["44", "12.1"]
  expect tab.texts(css("[aria-current=step]")) == ["Make a round"]
}

test "every figure that's set goes in the draft" {
  set_time_limit(3m)
  tab = open_draft()
  make_picnic(tab)
  expect json.try_decode<Draft>(tab.stored(:local, "draft") else "")?.design == picnic
  expect tab.texts(css(".ticket strong, .thing"))
    == ["Fish pie for Zora", "Pizza for you", "Spoke, 120° left", "Tree, 40° right"]
  tab.click("Spoke, 120° left")
  tab.click("Remove from the draft")
  expect tab.texts(css(".thing")) == ["Tree, 40° right"]
}

test "a figure stays in its range and in whole steps, and one end of an opening pushes the other" {
  set_time_limit(3m)
  tab = open_draft()
  for (typed, kept) in [("16.1", "16.0"), ("1", "2.0"), ("9.34", "9.3"), ("", "9.3")] {
    set_figure(tab, "Limit", typed)
    expect tab.value("Limit") == kept
  }

  for (typed, kept) in [("200", "180 right"), ("-20.4", "20 left"), ("180", "180 right")] {
    set_figure(tab, "Place", typed)
    expect values(tab, ["Place", "Side"]).join(" ") == kept
  }

  tab.click("Move right")
  expect values(tab, ["Place", "Side"]) == ["179", "left"]
  tab.click("Add a spoke")
  set_figure(tab, "Open from", "10")
  expect values(tab, ["Open from", "Open to"]) == ["9.0", "11.0"]
  set_figure(tab, "Open to", "0")
  expect values(tab, ["Open from", "Open to"]) == ["0.4", "2.4"]
}

test "the page says which things clash" {
  set_time_limit(3m)
  tab = open_draft()
  set_place(tab, 13)
  expect faults(tab) == ["Mina clashes with you. Hands have to be 3 meters apart."]
  set_place(tab, 14)
  expect faults(tab).is_empty()

  set_place(tab, 45)
  tab.click("Add a spoke")
  set_figure(tab, "Open from", "6.0")
  set_figure(tab, "Open to", "11.0")
  set_place(tab, 50)
  expect faults(tab)
    == ["Mina clashes with the spoke at 50° right. Hands have to be 0.75 meters clear of it."]
  set_place(tab, 51)
  expect faults(tab).is_empty()

  tab.click("Add a lunch")
  tab.type("Owner", "You")
  set_figure(tab, "Lamp place", "0")
  set_figure(tab, "Lamp height", "7.5")
  expect faults(tab)
    == ["The lamp clashes with you. It has to be more than 6 meters from your hands."]
  set_figure(tab, "Lamp height", "7.6")
  expect faults(tab).is_empty()

  tab.type("Title", "")
  expect faults(tab) == ["The title needs 1 to 40 characters."]
}

test "there's no fifth lunch, second one for Mina or seventh thing, and the only lunch stays" {
  set_time_limit(3m)
  tab = open_draft()
  expect tab.is_disabled("Remove from the draft")
  fill_draft(tab)
  for noun in ["tree", "spoke", "lunch"] { expect tab.is_disabled("Add a {noun}") }
  expect tab.attribute(css("option[value=mina]"), "disabled") is not none
  tab.click(css(".ticket:first-child"))
  tab.click("Remove from the draft")
  expect tab.attribute(css("option[value=mina]"), "disabled") is none
  expect tab.is_enabled("Add a lunch") and tab.is_disabled("Add a tree")
}

test "both views follow a change to the draft" {
  tab = open_draft()
  set_place(tab, -90)
  wait(400ms)
  for view in ["inside", "outside"] {
    expect is_painted(tab, view, -12.9, 0.2, minas_color)
    expect not is_painted(tab, view, 9.0, 9.25, minas_color)
  }
}

test "the arrow keys step a figure, and the keys for a throw do nothing in the draft" {
  tab = open_draft()
  tab.press_in("Limit", "up")
  expect tab.value("Limit") == "12.1"
  for key in ["left", "t", "r"] { tab.press_in("Make a round", key) }
  expect tab.stored(:local, "goes") is none
  tab.click("Round 1: Next door")
  expect readings(tab) == ["42° left", "8.4 m/s"]
}

test "a visit to the draft leaves a round's go as it was" {
  tab = open_draft()
  tab.type("Title", "Next door")
  tab.click("Round 1: Next door")
  throw_at_once(tab, fumble)
  tab.click("Make a round")
  tab.click("Round 1: Next door")
  expect tab.texts(css(".tally")) == ["1 throw so far. Three stars for 3 or fewer."]
}

test "random clicking in a full draft breaks nothing" {
  set_time_limit(5m)
  tab = open_draft()
  fill_draft(tab)
  tab.set_frame_rate(2)
  tab.run_random_steps(80)
}
