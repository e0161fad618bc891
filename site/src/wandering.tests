// Two tabs throw, change rounds, start over and reload at random. After each step, the page has to
// agree with a plain account of the goes, which knows nothing of flights or of how anything is
// saved.
import random
import test_tabs { BrowserTab, css }
import ./rules/aim { Aim }
import ./rules/design { Design }
import ./rules/draft { Draft, first_draft }
import ./rules/rounds { rounds }
import ./rules/samples { lob, picnic, picnic_throws, solution_of }
import ./testing/drafting { tick_draft }
import ./testing/linking { link_to, remove, shelf_of }
import ./testing/opening { open_round }
import ./testing/reading { order_notes, total }
import ./testing/throwing { aim_at }

with test_tabs

// These follow the twelve, as rounds 12 and 13 from 0, and have the titles of two of them.
const homemade = [
  Draft { design: Design { ..first_draft.design, title: "Next door" }, throws: [lob] },
  Draft { design: Design { ..picnic, title: "Rush hour" }, throws: picnic_throws },
]

const every_round = rounds + homemade.map(draft => draft.design.shared_round(draft.throws))

data Go { throws: Int = 0, delivered: List<Int> = [], aim: Aim = Aim { angle: -42, speed: 84 } }

// What the browser should be keeping, by round.
data Kept {
  goes: Map<Int, Go> = Map(),
  stars: List<Int> = List.filled(14, 0),
  shelf: List<Int> = [],
}

data Player { tab: BrowserTab, round: Int = 0, go: Go = Go {}, is_in_air: Bool = false }

fn Player.lunches(self) -> Int { every_round[@round].orders.size }
fn Player.is_done(self) -> Bool { @go.delivered.size == @lunches() }

fn Player.arrive(edit self, kept: Kept, round: Int) {
  self = Player { tab: @tab, round, go: kept.goes.get(round) else Go {} }
}

fn Player.choose(edit self, kept: Kept, round: Int) {
  @tab.click("Round {round + 1}: {rounds[round].title}")
  if round != @round { @arrive(kept, round) }
}

fn Player.reload(edit self, kept: Kept) {
  @tab.reload()
  @tab.set_frame_rate(2)
  @arrive(kept, if kept.goes.has(@round) { @round } else { kept.stars[..12].find(0) else 0 })
}

fn Player.open_link(edit self, edit kept: Kept, round: Int) {
  @tab.visit(link_to(homemade[round - 12].design, homemade[round - 12].throws))
  if not kept.shelf.has(round) { kept.shelf.push(round) }
  if round != @round { @arrive(kept, round) }
}

fn Player.remove(self, edit kept: Kept, round: Int) {
  at = kept.shelf.find(round) else return
  remove(@tab, "{at + 1}: {every_round[round].title}")
  _ = kept.shelf.remove(at)
  _ = kept.goes.swap_remove(round)
  kept.stars[round] = 0
}

// Finishes a draft that has round 1's title, and then goes to that round.
fn Player.try_draft(edit self, kept: Kept) {
  @tab.click("Make a round")
  @tab.type("Title", "Next door")
  tick_draft(@tab)
  @tab.click("Round 1: Next door")
  @arrive(kept, 0)
}

fn Player.land(edit self) {
  if @is_in_air { @tab.click("Skip") }
  @is_in_air = false
}

fn Player.throw(edit self, edit kept: Kept, lunch: Int, is_good: Bool) {
  @land()
  if @is_done() {
    @tab.click("Play it again")
    @go = Go {}
  }

  if @go.delivered.has(lunch) { return }
  @tab.click(css(".ticket:nth-child({lunch + 1})"))
  @go.aim = if is_good {
    solution_of(every_round[@round].orders[lunch])
  } else {
    nth_fumble(@go.throws)
  }

  aim_at(@tab, @go.aim)
  @tab.click("Throw")
  @is_in_air = true
  @go.throws += 1
  if is_good { @go.delivered.push(lunch) }
  kept.goes[@round] = @go
  if @is_done() {
    _ = kept.goes.swap_remove(@round)
    earned = 1 + [3, 6].count(limit => @go.throws <= limit * @lunches())
    kept.stars[@round] = max(kept.stars[@round], earned)
  }
}

fn Player.start_over(edit self, edit kept: Kept) {
  @land()
  if @go.throws == 0 or @is_done() { return }
  @tab.click("Start over")
  if not @go.delivered.is_empty() { @tab.click(css("dialog button", text: "Start over")) }
  _ = kept.goes.swap_remove(@round)
  @go = Go {}
}

// Each of these drops the parcel at the thrower's feet.
fn nth_fumble(throws: Int) -> Aim { Aim { angle: 90 - throws % 20, speed: 10 } }

fn Player.expect_agreement(self, kept: Kept) {
  expect @tab.texts(css("h2")) == [every_round[@round].title]
  expect @tab.value("Angle") == "{@go.aim.angle}" and @tab.value("Speed") == "{@go.aim.speed}"
  expect (@tab.texts(css(".verdict strong")) == ["In the air…"]) == @is_in_air
  if @is_in_air { return }
  for lunch, note in order_notes(@tab) { expect (note == "Delivered") == @go.delivered.has(lunch) }
  throws = @go.throws.with_noun("throw", "throws")
  if @is_done() {
    expect @tab.is_visible("Round done in {throws}.")
  } else {
    expect @tab.is_visible("{throws} so far. Three stars for {3 * @lunches()} or fewer.")
  }

  expect total(@tab) == ["★ {kept.stars[..12].sum()} / 36"]
  expect shelf_of(@tab) == kept.shelf.map(
    round => "{if round == @round { "> " } else { "" }}{every_round[round].title} {kept.stars[round]}"
  )
}

test "however two tabs wander, no throw, delivery or star is lost or added" {
  set_time_limit(10m)
  var chance = random.new(each(0..8)), kept = Kept {}, turn = 0
  var players = [Player { tab: open_round() }, Player { tab: open_round() }]
  for _ in 0..60 {
    if chance.below(5) == 0 { turn = 1 - turn }
    edit player = players[turn]
    match chance.below(11) {
      0..=2 => player.choose(kept, [0, 1, 11][chance.below(3)])
      3 => player.reload(kept)
      4 => player.land()
      5 => player.start_over(edit kept)
      else => player.throw(edit kept, chance.below(player.lunches()), chance.below(2) == 0)
    }

    player.expect_agreement(kept)
  }
}

test "two tabs that wander among homemade rounds with the twelve's titles lose and add nothing" {
  set_time_limit(10m)
  var chance = random.new(each(0..4)), kept = Kept {}, turn = 0
  var players = [Player { tab: open_round() }, Player { tab: open_round() }]
  for _ in 0..60 {
    if chance.below(5) == 0 { turn = 1 - turn }
    edit player = players[turn]
    match chance.below(16) {
      0..=1 => player.choose(kept, [0, 11][chance.below(2)])
      2..=4 => player.open_link(edit kept, 12 + chance.below(2))
      5 => player.remove(edit kept, 12 + chance.below(2))
      6 => player.try_draft(kept)
      7 => player.reload(kept)
      8 => player.land()
      9 => player.start_over(edit kept)
      else => player.throw(edit kept, chance.below(player.lunches()), chance.below(2) == 0)
    }

    for edit either in players {
      if either.round >= 12 and not kept.shelf.has(either.round) {
        either.arrive(kept, kept.stars[..12].find(0) else 0)
      }
    }

    players[turn].expect_agreement(kept)
  }
}
