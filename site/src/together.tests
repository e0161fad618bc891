// Tabs that act at the same moment, so that none has heard what the others saved.
import test_tabs { BrowserTab }
import ./rules/aim { Aim }
import ./rules/design { Design }
import ./rules/draft { first_draft }
import ./rules/samples { fumble, lob }
import ./testing/drafting { set_figure, tick_draft }
import ./testing/linking { get_link, remove, replaced, shelf_of, soup_link }
import ./testing/opening { open_at }
import ./testing/reading { expect_round }
import ./testing/throwing { throw_at_once }

with test_tabs

fn saved_in(tab: BrowserTab) -> Map<Text, Text?> {
  Map.of(tab.stored_keys(:local), key => (key, tab.stored(:local, key)))
}

// A test's tabs hear each other at once. So each of these is in a browser of its own, with a copy
// of what's saved, and hears the others only through `at_once`.
fn open_beside(first: BrowserTab, name: Str) -> BrowserTab {
  tab = open_at("/", browser: name)
  for key, text in saved_in(first) { tab.store(:local, key, text) }
  tab
}

// Each tab acts on what was saved before, and then they all hear what each of them wrote. As in a
// browser, the last write to a key wins.
fn at_once(tabs: [BrowserTab], act: fn(Int)) {
  var writes = List<(Text, Text?)>()
  for index, tab in tabs {
    before = saved_in(tab)
    act(index)
    after = saved_in(tab)
    for key, text in after {
      if before.get(key) != some(text) { writes.push((key, text)) }
    }

    for key, _ in before {
      if not after.has(key) { writes.push((key, none)) }
    }
  }

  for tab in tabs {
    for (key, text) in writes { tab.store(:local, key, text) }
  }
}

test "five links that are opened at once are each listed once, and one that's removed stays so" {
  set_time_limit(3m)
  first = open_at(soup_link("Won"))
  throw_at_once(first, lob)
  titles = ["A", "B", "C", "D", "E"]
  tabs = [first] + titles.map(title => open_beside(first, title))
  at_once(tabs, index => if index > 0 { tabs[index].visit(soup_link(titles[index - 1])) })
  for index, title in titles { expect_round(tabs[index + 1], title, "0 throws") }

  newcomer = open_at("/")
  expect shelf_of(newcomer).sorted() == ["A 0", "B 0", "C 0", "D 0", "E 0", "Won 3"]
  place = shelf_of(newcomer).find("C 0") else panic("it's listed")
  newcomer.close()
  at_once(tabs, index => if index == 0 { remove(first, "{place + 1}: C") })
  expect_round(tabs[3], "Next door", "0 throws")
  expect_round(tabs[4], "D", "0 throws")
  for tab in tabs {
    tab.reload()
    expect shelf_of(tab).sorted() == ["A 0", "B 0", "D 0", "E 0", "Won 3"]
  }
}

// Everything that a press can do to the shared rounds.
type Press = miss | win | start_over | remove_played | remove_unplayed | share

test "links that are opened just as another tab saves lose nothing, and cost it nothing" {
  set_time_limit(5m)
  press = Press.all[each(0..Press.all.size)]
  presser = open_at(soup_link("Won"))
  throw_at_once(presser, lob)
  presser.click("Make a round")
  tick_draft(presser)
  _ = get_link(presser)
  presser.visit(soup_link("Begun"))
  throw_at_once(presser, fumble)
  presser.visit(soup_link("Unplayed"))
  presser.click("Shared round 3: Begun")

  // One link is opened twice, and one is for a round that's already there. The press is heard
  // after some of them, and before others.
  titles = ["A", "B", "Begun", "A", "Won"]
  tabs = List.filled_by(5, i => if i == 2 { presser } else { open_beside(presser, "{i}") })
  at_once(tabs, index => if index != 2 {
    tabs[index].visit(soup_link(titles[index]))
  } else {
    match press {
      :miss => throw_at_once(presser, fumble)
      :win => throw_at_once(presser, lob)
      :start_over => presser.click("Start over")
      :remove_played => remove(presser, "3: Begun")
      :remove_unplayed => remove(presser, "4: Unplayed")
      :share => {
        presser.click("Make a round")
        set_figure(presser, "Limit", "11.0")
        _ = get_link(presser, message: replaced)
      }
    }
  })

  for index in [0, 1, 3, 4] { expect_round(tabs[index], titles[index], "0 throws") }
  var earlier: List<Text> = ["Won 3", "My round 0"]
  if press != :remove_played {
    earlier.push(if press == :win { "Begun 3" } else { "Begun 0" })
  }

  if press != :remove_unplayed { earlier.push("Unplayed 0") }
  tab = tabs[0]
  tab.reload()
  expect [earlier + ["A 0", "B 0"], earlier + ["B 0", "A 0"]].has(shelf_of(tab))

  tab.click("Shared round 2: My round")
  expect tab.is_visible("Catches up to {if press == :share { 11 } else { 12 }}.0 m/s")
  if press == :remove_played { return }
  tab.click("Shared round 3: Begun")
  throws = match press {
    :miss => "2 throws"
    :win | :start_over => "0 throws"
    else => "1 throw"
  }

  expect_round(tab, "Begun", throws)
}
