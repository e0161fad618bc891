// Sharing a draft again, which replaces the version that was last shared if that's unplayed.
import test_tabs { BrowserTab, css }
import ./rules/aim { Aim }
import ./rules/design { Design }
import ./rules/samples { lob, skim, soup_for, unaimed }
import ./testing/drafting { open_draft, open_ticked_draft, set_figure, set_place }
import ./testing/linking { added, get_link, link_to, remove, replaced, shelf_of }
import ./testing/opening { open_at }
import ./testing/reading { contact_lines, expect_round, order_notes }
import ./testing/throwing { throw_at_once }

with test_tabs

// Chooses each shared round in turn, and reads its title and the limit on its card.
fn versions_in(tab: BrowserTab) -> List<Text> {
  var versions = List<Text>()
  for index, title in tab.texts(css(".shelf bdi")) {
    tab.click("Shared round {index + 1}: {title}")
    versions.push("{title}: {order_notes(tab).join("; ").replace("Catches up to ", "")}")
  }

  versions
}

fn share_at(tab: BrowserTab, limit: Str, message: Str) {
  tab.click("Make a round")
  set_figure(tab, "Limit", limit)
  _ = get_link(tab, message: message)
}

test "sharing again replaces the earlier version" {
  set_time_limit(3m)
  tab = open_ticked_draft()
  _ = get_link(tab)
  share_at(tab, "11.0", replaced)
  expect versions_in(tab) == ["My round: 11.0 m/s"]
  expect order_notes(tab) == ["Catches up to 11.0 m/s"]
  throw_at_once(tab, lob)
  expect contact_lines(tab) == ["1 Caught by Mina, at 9.4 m/s 1.10 s"]
}

test "the version last shared is remembered through reloads and between tabs" {
  set_time_limit(3m)
  first = open_ticked_draft()
  _ = get_link(first)
  first.reload()
  share_at(first, "10.0", replaced)

  second = open_draft()
  second.click("Add a tree")
  set_place(second, -100)
  _ = get_link(second, message: replaced)
  for tab in [first, second] {
    expect versions_in(tab) == ["My round: 10.0 m/s"]
    tab.reload()
    expect versions_in(tab) == ["My round: 10.0 m/s"]

    // This skims leftward at 34.377 degrees a second, and meets the crown 5.3 degrees early.
    throw_at_once(tab, skim)
    expect contact_lines(tab) == ["1 Hit a tree 2.76 s"]
  }
}

test "another title adds a round, and only the latest version can be replaced" {
  set_time_limit(3m)
  tab = open_ticked_draft()
  _ = get_link(tab)
  tab.type("Title", "Soup run")
  _ = get_link(tab)
  share_at(tab, "11.0", replaced)
  expect versions_in(tab) == ["My round: 12.0 m/s", "Soup run: 11.0 m/s"]
  tab.click("Make a round")
  tab.type("Title", "My round")
  _ = get_link(tab)
  expect versions_in(tab) == ["My round: 12.0 m/s", "Soup run: 11.0 m/s", "My round: 11.0 m/s"]
}

test "a friend's round with the same title isn't replaced, and stays after mine" {
  set_time_limit(3m)
  tab = open_ticked_draft()
  _ = get_link(tab)
  friends = Design { title: "My round", lunches: [soup_for(:mina, 60, limit: 130)] }
  tab.visit(link_to(friends, [Aim { angle: 0, speed: 112 }]))
  share_at(tab, "11.0", replaced)
  expect versions_in(tab) == ["My round: 11.0 m/s", "My round: 13.0 m/s"]
}

test "a link opens the version that it was made from, and replaces nothing" {
  set_time_limit(3m)
  tab = open_ticked_draft()
  first = get_link(tab)
  set_figure(tab, "Limit", "11.0")
  second = get_link(tab, message: replaced)
  friend = open_at(first, browser: "friend")
  friend.visit(second)
  expect versions_in(friend) == ["My round: 12.0 m/s", "My round: 11.0 m/s"]

  tab.visit(first)
  expect shelf_of(tab) == ["My round 0", "> My round 0"]
  expect versions_in(tab) == ["My round: 11.0 m/s", "My round: 12.0 m/s"]
  share_at(tab, "12.0", replaced)
  expect versions_in(tab) == ["My round: 12.0 m/s"]
}

test "nothing is replaced if the draft hasn't changed, or if the earlier version was removed" {
  set_time_limit(3m)
  tab = open_ticked_draft()
  expect get_link(tab) == get_link(tab)
  expect shelf_of(tab) == ["My round 0"]
  remove(tab, "1: My round")
  share_at(tab, "11.0", added)
  expect versions_in(tab) == ["My round: 11.0 m/s"]

  // The message is about the latest Share alone.
  share_at(tab, "10.0", replaced)
  share_at(tab, "10.0", added)
}

const old_shelf = `{"rounds":[[{"title":"My round","lunches":[{"dish":"soup","owner":{"neighbor":{"person":"mina","bearing":45,"limit":120}}}],"things":[]},{"hints":[{"angle":15,"speed":99}],"stars":2,"go":[]}]]}`

test "a round that was shared before versions were remembered is kept, with its stars" {
  set_time_limit(3m)
  tab = open_ticked_draft()
  tab.store(:local, "shelf", old_shelf)
  tab.reload()
  share_at(tab, "11.0", added)
  share_at(tab, "10.0", replaced)
  expect shelf_of(tab) == ["My round 2", "My round 0"]
  expect versions_in(tab) == ["My round: 12.0 m/s", "My round: 10.0 m/s"]
}

test "a tab that's in the earlier version, with no throw yet, leaves it when it's replaced" {
  set_time_limit(3m)
  maker = open_ticked_draft()
  player = open_at(get_link(maker))
  expect_round(player, "My round", "0 throws")
  share_at(maker, "11.0", replaced)
  expect_round(player, "Next door", "0 throws")
  player.click("Shared round 1: My round")
  expect_round(player, "My round", "0 throws")
  expect shelf_of(player) == ["> My round 0"]
}

test "a version that has stars stays, and the one that's added after it can be replaced" {
  set_time_limit(3m)
  tab = open_ticked_draft()
  _ = get_link(tab)
  tab.click("Shared round 1: My round")
  throw_at_once(tab, lob)
  share_at(tab, "11.0", added)
  expect shelf_of(tab) == ["My round 3", "My round 0"]
  expect versions_in(tab) == ["My round: 12.0 m/s", "My round: 11.0 m/s"]
  share_at(tab, "10.0", replaced)
  for _ in 0..2 {
    expect shelf_of(tab) == ["My round 3", "My round 0"]
    expect versions_in(tab) == ["My round: 12.0 m/s", "My round: 10.0 m/s"]
    tab.reload()
  }
}

test "a version that another tab has a throw in stays, and so does that tab" {
  set_time_limit(3m)
  maker = open_ticked_draft()
  player = open_at(get_link(maker))
  player.click("Throw")

  // A throw counts even while it's in the air.
  is_in_air = each(false, true)
  if not is_in_air { player.click("Skip") }
  share_at(maker, "11.0", added)
  if is_in_air { player.click("Skip") }
  expect versions_in(maker) == ["My round: 12.0 m/s", "My round: 11.0 m/s"]
  for _ in 0..2 {
    expect_round(player, "My round", "1 throw")
    expect shelf_of(player) == ["> My round 0", "My round 0"]
    expect order_notes(player) == ["Catches up to 12.0 m/s"]
    player.reload()
  }
}

test "a version whose go was started over is replaced" {
  set_time_limit(3m)
  tab = open_ticked_draft()
  _ = get_link(tab)
  tab.click("Shared round 1: My round")
  throw_at_once(tab, unaimed)
  tab.click("Start over")
  share_at(tab, "11.0", replaced)
  expect versions_in(tab) == ["My round: 11.0 m/s"]
}

test "if the browser won't save, sharing again still replaces the earlier version" {
  set_time_limit(3m)
  tab = open_ticked_draft()
  tab.set_storage_full(true)
  _ = get_link(tab)
  share_at(tab, "11.0", replaced)
  expect versions_in(tab) == ["My round: 11.0 m/s"]
}
