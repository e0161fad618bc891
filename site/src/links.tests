import json
import test_tabs { BrowserTab, css, wait }
import ./rules/aim { Aim }
import ./rules/challenge { seal }
import ./rules/draft { Draft, first_draft }
import ./rules/samples { fumble, lob, picnic, picnic_throws, soft_salad, unaimed }
import ./testing/colors { is_painted, minas_color }
import ./testing/linking { link_to, remove, shelf_of, soup_link }
import ./testing/opening { open_at, open_round, star_all_but }
import ./testing/reading { contact_lines, expect_round, order_notes, total }
import ./testing/throwing { aim_at, throw_and_wait, throw_at_once }

with test_tabs

const my_round_link = soup_link("My round")
const picnic_link = link_to(picnic, picnic_throws)

test "a shared round has the usual preview, the maker's hint, and stars of its own" {
  set_time_limit(3m)
  tab = open_at(my_round_link)
  expect_round(tab, "My round", "0 throws")
  expect shelf_of(tab) == ["> My round 0"] and tab.address() == "/"

  // These are the throw's places at 0.4 s and at 1.6 s.
  aim_at(tab, Aim { angle: -30, speed: 80 })
  wait(400ms)
  expect is_painted(tab, "inside", -0.95, 9.78, minas_color)
  expect not is_painted(tab, "inside", 2.05, 5.4, minas_color)
  for _ in 0..3 {
    throw_at_once(tab, unaimed)
    expect contact_lines(tab) == ["1 Hit the floor 3.87 s"]
  }

  // Other throws don't make it another round, or change its hint.
  tab.visit(link_to(first_draft.design, [lob.nudged(1, 0)]))
  tab.click("Ask for a hint")
  expect tab.texts(css(".hint p")) == ["Aim 15° right, at between 9 and 10 m/s."]
  throw_and_wait(tab, lob, time: 400ms)
  expect shelf_of(tab) == ["> My round 0"]
  wait(2s)
  expect contact_lines(tab) == ["1 Caught by Mina, at 9.4 m/s 1.10 s"]
  expect shelf_of(tab) == ["> My round 2"] and tab.count(css(".result .earned")) == 2
  expect total(tab) == ["★ 0 / 36"]
  tab.click("Back to the twelve")
  expect_round(tab, "Next door", "0 throws")
}

test "a shared round's go lasts through a reload, a visit to another round, and its link again" {
  set_time_limit(3m)
  var tab = open_at(picnic_link)
  throw_at_once(tab, Aim { angle: -20, speed: 115 })
  for way in 0..4 {
    match way {
      0 => tab.reload()
      1 => tab.visit(picnic_link)
      2 => tab = open_at(picnic_link)
      else => {
        tab.click("Round 1: Next door")
        tab.click("Shared round 1: Zoë's picnic & pie #2")
      }
    }

    expect_round(tab, "Zoë's picnic & pie #2", "1 throw")
    expect shelf_of(tab) == ["> Zoë's picnic & pie #2 0"]
    expect order_notes(tab) == ["Delivered", "Via lamp, up to 11.0 m/s"]
  }
}

test "a shared round never brings the ending, even with one of the twelve's titles" {
  set_time_limit(3m)
  tab = open_round()
  is_game_done = each(false, true)
  star_all_but(tab, if is_game_done { List<Int>() } else { [2] })
  tab.visit(soup_link("Gently does it"))
  throw_at_once(tab, lob)
  expect tab.count(css(".result")) == 1 and tab.count(css(".finale")) == 0
  expect total(tab) == [if is_game_done { "★ 12 / 36" } else { "★ 11 / 36" }]
  tab.click("Back to the twelve")
  expect tab.is_visible(if is_game_done { "Round 1 of 12" } else { "Round 3 of 12" })
}

const message =
  "That link can't be opened. It's damaged, or its round can't be played. Ask for it again."

const old_progress = `{"best":{"Next door":3}}`
const old_goes = `{"throws":{"Gently does it":[{"lunch":0,"aim":{"angle":-42,"speed":84}}]}}`

fn link_with_limit(limit: Int) -> Text {
  text = json.encode(Draft { ..first_draft, throws: [lob] })
  "/#{seal(text.replace(`"limit":120`, "\"limit\":{limit}"))}"
}

test "a link that's cut off, can't be finished or breaks a rule gets a message, and changes nothing" {
  set_time_limit(3m)
  old_tab = open_at("/")
  old_tab.store(:local, "progress", old_progress)
  old_tab.store(:local, "goes", old_goes)
  link = each(
    my_round_link[..my_round_link.size / 2],
    link_with_limit(93)[..],
    link_with_limit(161)[..],
    "/#round=%E0%",
  )
  tab = open_at(link)
  expect tab.is_visible(message) and shelf_of(tab).is_empty()
  expect_round(tab, "Against the spin", "0 throws")
  expect tab.stored_keys(:local) == ["goes", "progress"]
  expect tab.stored(:local, "progress") == old_progress and tab.stored(:local, "goes") == old_goes
  tab.click("Round 3: Gently does it")
  expect_round(tab, "Gently does it", "1 throw")
  expect total(tab) == ["★ 3 / 36"]

  tab.visit(link_with_limit(94))
  expect not tab.is_visible(message) and shelf_of(tab) == ["> My round 0"]
}

test "a link that's opened while Start over is asking withdraws the question, and costs no go" {
  set_time_limit(3m)
  tab = open_at(my_round_link)
  throw_at_once(tab, fumble)
  tab.click("Round 12: Rush hour")
  throw_at_once(tab, soft_salad)
  tab.click("Start over")
  expect tab.is_visible("Start this round over?")
  tab.visit(my_round_link)
  expect not tab.is_visible("Start this round over?")
  expect_round(tab, "My round", "1 throw")
  tab.click("Round 12: Rush hour")
  expect_round(tab, "Rush hour", "1 throw")
}

test "links keep the order that they were opened in, before and after one is played" {
  set_time_limit(3m)
  tab = open_at("/")
  titles = List.filled_by(12, number => "Round {12 - number}")
  for title in titles { tab.visit(soup_link(title)) }

  expect tab.texts(css(".shelf bdi")) == titles
  throw_at_once(tab, fumble)
  tab.visit(my_round_link)
  tab.reload()
  expect tab.texts(css(".shelf bdi")) == titles + ["My round"]
}

test "if the browser stops saving, links still open, and a round that was saved isn't lost" {
  set_time_limit(3m)
  tab = open_at(my_round_link)
  tab.visit(soup_link("Unwanted"))
  tab.set_storage_full(true)
  tab.visit(picnic_link)
  throw_at_once(tab, fumble)
  remove(tab, "2: Unwanted")
  tab.visit(my_round_link)
  expect shelf_of(tab) == ["> My round 0", "Zoë's picnic & pie #2 0"]
  tab.click("Shared round 2: Zoë's picnic & pie #2")
  expect_round(tab, "Zoë's picnic & pie #2", "1 throw")
  tab.reload()
  expect shelf_of(tab) == ["My round 0"]
}
