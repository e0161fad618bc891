// The state of play, and everything that changes it.
import json
import math { tau }
import widgets/dialog
import ./drawing/scene { Scene }
import ./rules/aim { Aim }
import ./rules/design { Design }
import ./rules/guide { Guide }
import ./rules/playback { Playback }
import ./rules/rounds { rounds }
import ./rules/go { Go }
import ./rules/station { spin }
import ./results
import ./saving
import ./shelving
import ./sound
import ./workshop

// This draws a loop, and delivers nothing.
const first_aim = Aim { angle: -42, speed: 84 }

pub var go = go_before_reload() else saving.resume_first_without_stars()

// While the draft is being made, the go is an empty one at it, and nothing can be thrown.
pub var is_making = Storage.get(:session, "round") == draft_name

// The round's position among the twelve, if it's one of them.
pub live round_index: Int? = if @go.round.origin == :twelve {
  index_of(@go.round.title)
} else {
  none
}

fn index_of(title: Str) -> Int? { rounds.find_where(round => round.title == title) }

const draft_name = "draft"

// What a tab remembers of the round that it's in. Only one of the twelve goes by its title.
pub live round_name: Text = match @go.round.origin {
  :twelve => @go.round.title
  :draft => draft_name
  :shared(design) => json.encode(design)
}

// The go at the round that this tab was in, if that's the draft, or has a throw and is unfinished.
fn go_before_reload() -> Go? {
  name = try Storage.get(:session, "round")
  if name == draft_name { return Go(workshop.round) }
  resumed = if index_of(name) is some(index) {
    saving.resume(index)
  } else {
    try shelving.listed.resume(try json.try_decode<Design>(name))
  }

  if resumed.landed.is_empty() { none } else { resumed }
}

task remember_round {
  restart on @round_name

  _ = Storage.set(:session, "round", @round_name)
}

// After the last round, or a shared one, comes any that was skipped.
pub live next_round: Int? = if @round_index is some(index) and index + 1 < rounds.size {
  index + 1
} else {
  results.progress.first_without_stars(rounds)
}

// The lunch that the next throw is for.
pub var lunch = latest_lunch(@go)
pub var aim = latest_aim(@go)

// The latest attempt. The views show it until the player starts to aim again.
pub var playback = latest_playback(@go, 0.0)
var is_aiming = true
pub var is_slow = false

// The seconds for which the playback has been at its end.
var afterglow = 0.0

// How far the station has turned while the player aims, in radians.
var phase = 0.0

pub live shown: Playback? = if @is_aiming { none } else { @playback }
pub live is_in_air = @go.in_air is not none
live guide = Guide(@go, @lunch, @aim)

// The views follow the parcel that's in the air, and otherwise can replay only the latest throw.
tested claim if @go.in_air is some(flying) { @shown?.attempt == flying }
tested claim if not @is_in_air { @playback?.attempt == @go.landed.last() }

// The lunch in hand is still to be delivered, as long as any is.
tested claim @go.is_complete() or not @go.is_delivered(@lunch)

pub live scene = if @is_making {
  making_scene()
} else if @shown is some(shown) {
  flight_scene(shown)
} else {
  aiming_scene()
}

fn making_scene() -> Scene {
  Scene {
    round: workshop.round,
    phase: @phase,
    seconds: 0.0,
    lunch: 0,
    fed: [],
    picked: workshop.picked,
  }
}

fn aiming_scene() -> Scene {
  Scene {
    round: @go.round,
    phase: @phase,
    seconds: 0.0,
    lunch: @lunch,
    fed: @go.delivered(),
    guide: @guide,
  }
}

// A replay of a delivery shows her waiting for it again, though it stays delivered.
fn flight_scene(shown: Playback) -> Scene {
  thrown = shown.attempt.lunch
  Scene {
    round: @go.round,
    phase: shown.phase,
    seconds: shown.seconds,
    lunch: thrown,
    fed: @go.delivered().filter(each => each != thrown or shown.is_over()),
    flight: shown.attempt.flight,
    afterglow: @afterglow,
  }
}

pub fn choose_round(index: Int) {
  if @round_index != index { take_up(saving.resume(index)) }
}

pub fn choose_shared(design: Design) {
  if @go.round.origin != :shared(design) and shelving.listed.resume(design) is some(go) {
    take_up(go)
  }
}

pub action remove_shared(design: Design) {
  skip if running

  is_agreed = await dialog.confirm(
    "Remove “{design.title}”?",
    detail: "Its stars and any unfinished go are dropped too. Its link will still open it afresh.",
    accept: "Remove",
    decline: "Keep it",
    is_destructive: true,
  )
  if is_agreed { shelving.change(it => it.remove(design)) }
}

// This tab or another may remove the round that's being played.
task leave_removed_round {
  run while @go.round.origin is :shared(design) and not shelving.listed.rounds.has(design)

  take_up(saving.resume_first_without_stars())
}

pub fn make_round() {
  take_up(Go(workshop.round))
  @is_making = true
}

pub fn try_draft() {
  if workshop.faults.is_empty() { take_up(Go(workshop.round)) }
}

pub live is_trying = @go.round.origin == :draft and not @is_making

// Another tab may change the draft, and what's tried has to be what would be shared.
task leave_outdated_trial {
  run while @is_trying and @go.round != workshop.round

  make_round()
}

// The finished go was dropped at its last throw, so whatever is saved now is another tab's.
pub fn play_again() { take_up(Go(@go.round)) }

pub live can_start_over = not @is_in_air and not @go.landed.is_empty()

pub action start_over() {
  skip if running

  if not @go.delivered().is_empty() {
    asked_about = copy @go.round
    is_agreed = await dialog.confirm(
      "Start this round over?",
      detail: "The lunches that you've delivered go back on order. Your stars stay.",
      accept: "Start over",
      decline: "Keep playing",
      is_destructive: true,
    )

    // Another tab may have moved this one out of the round while the question was up.
    if not is_agreed or @go.round != asked_about { return }
  }

  take_up(Go(@go.round))
  saving.save(@go)
}

fn take_up(take go: Go) {
  @phase = current_turn()
  @go = go
  @is_making = false
  @lunch = latest_lunch(@go)
  @aim = latest_aim(@go)
  @playback = latest_playback(@go, @phase)
  @is_aiming = true
}

// The lunch of a go's latest throw, unless that delivered it.
fn latest_lunch(go: Go) -> Int {
  latest = go.landed.last() else return 0
  if latest.flight.is_caught() { go.next_lunch() else latest.lunch } else { latest.lunch }
}

fn latest_aim(go: Go) -> Aim { go.landed.last()?.flight.aim else first_aim }

fn latest_playback(go: Go, turn: F64) -> Playback? { Playback(try go.landed.last(), turn) }

pub fn choose_lunch(chosen: Int) {
  if @go.is_delivered(chosen) { return }
  @lunch = chosen
  resume_aiming()
}

pub fn choose_next_lunch() {
  count = @go.round.orders.size
  for step in 1..=count {
    candidate = (@lunch + step) % count
    if not @go.is_delivered(candidate) { return choose_lunch(candidate) }
  }
}

pub fn set_aim(chosen: Aim) {
  @aim = chosen
  resume_aiming()
}

// A parcel that's in the air stays on show until it lands, and so does the throw that ends a round.
fn resume_aiming() {
  if @is_in_air or @go.is_complete() { return }
  @phase = current_turn()
  @is_aiming = true
}

fn current_turn() -> F64 { @scene.phase + spin * @scene.seconds }

// What the main button does.
pub fn throw_or_move_on() {
  if not @go.is_complete() { return throw() }
  if @is_trying { make_round() } else { take_up(saving.resume(@next_round else 0)) }
}

fn throw() {
  if not @go.throw(@lunch, @aim) { return }
  attempt = @go.in_air else panic("a throw left nothing in the air")
  @playback = Playback(attempt, current_turn())
  @is_aiming = false
  @afterglow = 0.0
  results.hold_back()
  saving.save(@go.settled())
  sound.play_throw()
}

fn land() {
  @go.land()
  if @go.is_delivered(@lunch) { @lunch = @go.next_lunch() else @lunch }
}

// Skips to the landing of a parcel that's in the air. Otherwise it plays or pauses the replay.
pub fn skip_or_replay() {
  if @go.in_air is some(flying) {
    seek(flying.flight.end)
    sound.play_contact(:ended(flying.flight.ending))
    land()
  } else if edit @playback is some(playback) {
    if @is_aiming { playback.seek(0) }
    playback.toggle()
    @is_aiming = false
  }
}

pub fn seek(instant: Int) {
  if edit @playback is some(playback) {
    playback.seek(instant)
    @is_aiming = false
  }
}

pub fn set_slow(is_on: Bool) { @is_slow = is_on }

task keep_time {
  var last_frame = await Window.next_frame()
  loop {
    now = await Window.next_frame()

    // A hidden tab gets no frames, so a long gap counts as a short one.
    seconds = min(now - last_frame, 250.0) / 1000.0
    last_frame = now
    if @is_aiming { idle(seconds) } else { play(seconds) }
  }
}

fn wants_less_motion() -> Bool { Window.matches_media("(prefers-reduced-motion: reduce)") }

fn idle(seconds: F64) {
  if not wants_less_motion() { @phase = (@phase + spin * seconds).floor_mod(tau) }
}

fn play(seconds: F64) {
  if edit @playback is some(playback) {
    for contact in playback.advance(if @is_slow { seconds / 3.0 } else { seconds }) {
      sound.play_contact(contact.event)
    }
  }

  is_over = @playback?.is_over() == true
  if is_over and @is_in_air { land() }
  @afterglow = if is_over and not wants_less_motion() { @afterglow + seconds } else { 0.0 }
}
