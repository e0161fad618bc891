// Tabs that act at the same moment, so that none has heard what the others saved.
import test_tabs { BrowserTab, css }
import ./helpers { expect_round, link_to, open_at, shelf_of, throw_at_once }
import ./rules/aim { Aim }
import ./rules/design { Design }
import ./rules/draft { first_draft }

with test_tabs

fn link(title: Str) -> Text {
  link_to(Design { ..first_draft.design, title }, [Aim { angle: 15, speed: 99 }])
}

fn saved_in(tab: BrowserTab) -> Map<Text, Text?> {
  Map.of(tab.stored_keys(:local), key => (key, tab.stored(:local, key)))
}

// A test's tabs hear each other at once. So each of these is in a browser of its own, with a copy
// of what's saved, and hears the others only through `at_once`.
fn open_beside(first: BrowserTab, name: Str) -> BrowserTab {
  tab = open_at("/", browser: name)
  for key, text in saved_in(first) { tab.store(:local, key, text) }
  tab
}

// Each tab acts on what was saved before, and then they all hear what each of them wrote. As in a
// browser, the last write to a key wins.
fn at_once(tabs: [BrowserTab], act: fn(Int)) {
  var writes = List<(Text, Text?)>()
  for index, tab in tabs {
    before = saved_in(tab)
    act(index)
    after = saved_in(tab)
    for key, text in after {
      if before.get(key) != some(text) { writes.push((key, text)) }
    }

    for key, _ in before {
      if not after.has(key) { writes.push((key, none)) }
    }
  }

  for tab in tabs {
    for (key, text) in writes { tab.store(:local, key, text) }
  }
}

test "five links that are opened at once are each listed once, and one that's removed stays so" {
  set_time_limit(3m)
  first = open_at(link("Won"))
  throw_at_once(first, 15, 99)
  titles = ["A", "B", "C", "D", "E"]
  tabs = [first] + titles.map(title => open_beside(first, title))
  at_once(tabs, index => if index > 0 { tabs[index].visit(link(titles[index - 1])) })
  for index, title in titles { expect_round(tabs[index + 1], title, "0 throws") }

  newcomer = open_at("/")
  expect shelf_of(newcomer).sorted() == ["A 0", "B 0", "C 0", "D 0", "E 0", "Won 3"]
  place = shelf_of(newcomer).find("C 0") else panic("it's listed")
  newcomer.close()
  at_once(tabs, index => if index == 0 {
    first.click("Remove shared round {place + 1}: C")
    first.click(css("dialog button", text: "Remove"))
  })

  expect_round(tabs[3], "Next door", "0 throws")
  expect_round(tabs[4], "D", "0 throws")
  for tab in tabs {
    tab.reload()
    expect shelf_of(tab).sorted() == ["A 0", "B 0", "D 0", "E 0", "Won 3"]
  }
}
