// The one clock behind both views. It turns the station while the player aims, and otherwise plays
// a flight or its replay.
import math { tau }
import ./game
import ./reloading
import ./rules/go { Attempt, Go }
import ./rules/playback { Playback }
import ./rules/station { spin }
import ./sound

// The latest attempt. The views show it until the player starts to aim again.
pub var playback = latest_playback(reloading.opening_go, 0.0)
var is_aiming = true
pub live shown: Playback? = if @is_aiming { none } else { @playback }
pub var is_slow = false

// The seconds for which the playback has been at its end.
pub var afterglow = 0.0

// How far the station has turned while the player aims, in radians.
pub var phase = 0.0

// The views follow the parcel that's in the air, and otherwise can replay only the latest throw.
tested claim if game.go.in_air is some(flying) { @shown?.attempt == flying }
tested claim if not game.is_in_air { @playback?.attempt == game.go.landed.last() }

fn latest_playback(go: Go, turn: F64) -> Playback? { Playback(try go.landed.last(), turn) }

// Whatever is shown next starts from this, so that the station never jumps.
fn current_turn() -> F64 {
  if @shown is some(shown) { shown.phase + spin * shown.seconds } else { @phase }
}

pub fn show_flight(take attempt: Attempt) {
  @playback = Playback(attempt, current_turn())
  @is_aiming = false
  @afterglow = 0.0
}

pub fn put_flight_away() {
  @phase = current_turn()
  @is_aiming = true
}

// Gets ready for another go, whose latest throw can then be replayed.
pub fn reset(go: Go) {
  put_flight_away()
  @playback = latest_playback(go, @phase)
}

// Skips to the landing of a parcel that's in the air. Otherwise it plays or pauses the replay.
pub fn skip_or_replay() {
  if game.go.in_air is some(flying) {
    seek(flying.flight.end)
    sound.play_contact(:ended(flying.flight.ending))
    game.land()
  } else if edit @playback is some(playback) {
    if @is_aiming { playback.seek(0) }
    playback.toggle()
    @is_aiming = false
  }
}

pub fn seek(instant: Int) {
  if edit @playback is some(playback) {
    playback.seek(instant)
    @is_aiming = false
  }
}

pub fn set_slow(is_on: Bool) { @is_slow = is_on }

task keep_time {
  var last_frame = await Window.next_frame()
  loop {
    now = await Window.next_frame()

    // A hidden tab gets no frames, so a long gap counts as a short one.
    seconds = min(now - last_frame, 250.0) / 1000.0
    last_frame = now
    if @is_aiming { idle(seconds) } else { play(seconds) }
  }
}

fn wants_less_motion() -> Bool { Window.matches_media("(prefers-reduced-motion: reduce)") }

fn idle(seconds: F64) {
  if not wants_less_motion() { @phase = (@phase + spin * seconds).floor_mod(tau) }
}

fn play(seconds: F64) {
  if edit @playback is some(playback) {
    for contact in playback.advance(if @is_slow { seconds / 3.0 } else { seconds }) {
      sound.play_contact(contact.event)
    }
  }

  is_over = @playback?.is_over() == true
  if is_over and game.is_in_air { game.land() }
  @afterglow = if is_over and not wants_less_motion() { @afterglow + seconds } else { 0.0 }
}
