import test_tabs { BrowserTab, css }
import ./rules/aim { Aim }
import ./rules/samples { lob }
import ./testing/drafting { make_picnic, open_draft, set_figure, set_place }
import ./testing/linking { get_link, shelf_of }
import ./testing/opening { open_at }
import ./testing/reading { contact_lines, expect_round }
import ./testing/throwing { throw_and_wait, throw_at_once }

with test_tabs

test "Share needs every lunch ticked and nothing clashing, and its link outlasts the draft" {
  set_time_limit(3m)
  maker = open_draft()
  expect maker.is_disabled("Share")
  maker.click("Try it")
  throw_and_wait(maker, lob, time: 400ms)
  expect maker.is_disabled("Share")
  maker.reload()
  maker.set_frame_rate(5)
  address = get_link(maker)
  expect shelf_of(maker) == ["My round 0"] and maker.is_visible("Try it")

  maker.type("Title", "")
  expect maker.is_disabled("Share")
  maker.type("Title", "Changed")
  maker.click("Add a spoke")
  set_place(maker, 50)
  expect maker.is_disabled("Share") and maker.count(css(".tick")) == 1
  maker.click("Remove from the draft")
  set_figure(maker, "Limit", "9.4")
  expect maker.is_enabled("Share")
  maker.click("Add a tree")
  set_place(maker, 25)
  set_figure(maker, "Crown height", "4.0")
  set_figure(maker, "Crown radius", "1.5")
  expect maker.is_disabled("Share")

  maker.click("Shared round 1: My round")
  for tab in [maker, open_at(address, browser: "friend")] {
    expect_round(tab, "My round", "0 throws")
    expect tab.texts(css(".ticket small")) == ["Catches up to 12.0 m/s"]
    throw_at_once(tab, lob)
    expect contact_lines(tab) == ["1 Caught by Mina, at 9.4 m/s 1.10 s"]
  }
}

fn throw_pie(tab: BrowserTab) {
  throw_at_once(tab, Aim { angle: -20, speed: 115 })
  expect contact_lines(tab) == ["1 Caught by Zora, at 10.1 m/s 1.69 s"]
}

fn throw_pizza(tab: BrowserTab) {
  throw_at_once(tab, Aim { angle: -44, speed: 75 })
  expect contact_lines(tab) == ["1 Warmed by the lamp 1.01 s", "2 Caught by you, at 6.9 m/s 3.72 s"]
}

test "a friend gets the maker's title, and the same contacts" {
  set_time_limit(3m)
  maker = open_draft()
  make_picnic(maker)
  maker.click("Try it")
  throw_pie(maker)
  expect maker.is_disabled("Share")
  throw_pizza(maker)

  friend = open_at(get_link(maker), browser: "friend")
  expect_round(friend, "Zoë's picnic & pie #2", "0 throws")
  throw_pie(friend)
  throw_pizza(friend)
}
