// The state of play, and everything that changes it.
import math { tau }
import ./drawing/scene { Scene }
import ./reloading
import ./rules/aim { Aim }
import ./rules/design { Design }
import ./rules/guide { Guide }
import ./rules/playback { Playback }
import ./rules/rounds { index_of }
import ./rules/go { Go }
import ./rules/station { spin }
import ./results
import ./saving
import ./sound
import ./workshop

// This draws a loop, and delivers nothing.
const first_aim = Aim { angle: -42, speed: 84 }

pub var go = reloading.opening_go()

// The draft is either being made or being tried. A reload always goes back to making it.
var is_making = @go.round.origin == :draft

// What this tab is doing. While the draft is being made, the go is an empty one at it, and nothing
// can be thrown. One of the twelve goes by its position among them.
pub type Activity = making | trying | playing_twelve(Int) | playing_shared(Design)

pub live activity: Activity = match @go.round.origin {
  :draft => if @is_making { :making } else { :trying }
  :twelve => :playing_twelve(index_of(@go.round.title) else panic("it's one of the twelve"))
  :shared(design) => :playing_shared(design)
}

// The lunch that the next throw is for.
pub var lunch = latest_lunch(@go)
pub var aim = latest_aim(@go)

// The latest attempt. The views show it until the player starts to aim again.
pub var playback = latest_playback(@go, 0.0)
var is_aiming = true
pub var is_slow = false

// The seconds for which the playback has been at its end.
var afterglow = 0.0

// How far the station has turned while the player aims, in radians.
var phase = 0.0

pub live shown: Playback? = if @is_aiming { none } else { @playback }
pub live is_in_air = @go.in_air is not none
live guide = Guide(@go, @lunch, @aim)

// The views follow the parcel that's in the air, and otherwise can replay only the latest throw.
tested claim if @go.in_air is some(flying) { @shown?.attempt == flying }
tested claim if not @is_in_air { @playback?.attempt == @go.landed.last() }

// The lunch in hand is still to be delivered, as long as any is.
tested claim @go.is_complete() or not @go.is_delivered(@lunch)

pub live scene = if @activity == :making {
  making_scene()
} else if @shown is some(shown) {
  flight_scene(shown)
} else {
  aiming_scene()
}

fn making_scene() -> Scene {
  Scene {
    round: workshop.round,
    phase: @phase,
    seconds: 0.0,
    lunch: 0,
    fed: [],
    picked: workshop.picked,
  }
}

fn aiming_scene() -> Scene {
  Scene {
    round: @go.round,
    phase: @phase,
    seconds: 0.0,
    lunch: @lunch,
    fed: @go.delivered(),
    guide: @guide,
  }
}

// A replay of a delivery shows her waiting for it again, though it stays delivered.
fn flight_scene(shown: Playback) -> Scene {
  thrown = shown.attempt.lunch
  Scene {
    round: @go.round,
    phase: shown.phase,
    seconds: shown.seconds,
    lunch: thrown,
    fed: @go.delivered().filter(each => each != thrown or shown.is_over()),
    flight: shown.attempt.flight,
    afterglow: @afterglow,
  }
}

pub fn take_up(take go: Go, to_make: Bool = false) {
  @phase = current_turn()
  @go = go
  @is_making = to_make
  @lunch = latest_lunch(@go)
  @aim = latest_aim(@go)
  @playback = latest_playback(@go, @phase)
  @is_aiming = true
}

// The lunch of a go's latest throw, unless that delivered it.
fn latest_lunch(go: Go) -> Int {
  latest = go.landed.last() else return 0
  if latest.flight.is_caught() { go.next_lunch() else latest.lunch } else { latest.lunch }
}

fn latest_aim(go: Go) -> Aim { go.landed.last()?.flight.aim else first_aim }

fn latest_playback(go: Go, turn: F64) -> Playback? { Playback(try go.landed.last(), turn) }

pub fn choose_lunch(chosen: Int) {
  if @go.is_delivered(chosen) { return }
  @lunch = chosen
  resume_aiming()
}

pub fn choose_next_lunch() {
  count = @go.round.orders.size
  for step in 1..=count {
    candidate = (@lunch + step) % count
    if not @go.is_delivered(candidate) { return choose_lunch(candidate) }
  }
}

pub fn set_aim(chosen: Aim) {
  @aim = chosen
  resume_aiming()
}

// A parcel that's in the air stays on show until it lands, and so does the throw that ends a round.
fn resume_aiming() {
  if @is_in_air or @go.is_complete() { return }
  @phase = current_turn()
  @is_aiming = true
}

fn current_turn() -> F64 { @scene.phase + spin * @scene.seconds }

pub fn throw() {
  if not @go.throw(@lunch, @aim) { return }
  attempt = @go.in_air else panic("a throw left nothing in the air")
  @playback = Playback(attempt, current_turn())
  @is_aiming = false
  @afterglow = 0.0
  results.hold_back()
  saving.save(@go.settled())
  sound.play_throw()
}

fn land() {
  @go.land()
  if @go.is_delivered(@lunch) { @lunch = @go.next_lunch() else @lunch }
}

// Skips to the landing of a parcel that's in the air. Otherwise it plays or pauses the replay.
pub fn skip_or_replay() {
  if @go.in_air is some(flying) {
    seek(flying.flight.end)
    sound.play_contact(:ended(flying.flight.ending))
    land()
  } else if edit @playback is some(playback) {
    if @is_aiming { playback.seek(0) }
    playback.toggle()
    @is_aiming = false
  }
}

pub fn seek(instant: Int) {
  if edit @playback is some(playback) {
    playback.seek(instant)
    @is_aiming = false
  }
}

pub fn set_slow(is_on: Bool) { @is_slow = is_on }

task keep_time {
  var last_frame = await Window.next_frame()
  loop {
    now = await Window.next_frame()

    // A hidden tab gets no frames, so a long gap counts as a short one.
    seconds = min(now - last_frame, 250.0) / 1000.0
    last_frame = now
    if @is_aiming { idle(seconds) } else { play(seconds) }
  }
}

fn wants_less_motion() -> Bool { Window.matches_media("(prefers-reduced-motion: reduce)") }

fn idle(seconds: F64) {
  if not wants_less_motion() { @phase = (@phase + spin * seconds).floor_mod(tau) }
}

fn play(seconds: F64) {
  if edit @playback is some(playback) {
    for contact in playback.advance(if @is_slow { seconds / 3.0 } else { seconds }) {
      sound.play_contact(contact.event)
    }
  }

  is_over = @playback?.is_over() == true
  if is_over and @is_in_air { land() }
  @afterglow = if is_over and not wants_less_motion() { @afterglow + seconds } else { 0.0 }
}
