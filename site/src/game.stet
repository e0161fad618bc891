// The state of play, and everything that changes it.
import math { tau }
import ./drawing/scene { Scene }
import ./rules/rounds { rounds }
import ./rules/shift { Shift }
import ./rules/station { spin }

pub var round_index = 0
pub var shift = Shift(rounds[0])

// The lunch that the next throw is for.
pub var lunch = 0

// How far the station has turned, in radians.
var phase = 0.0

pub live scene = Scene { round: @shift.round, phase: @phase, seconds: 0.0, lunch: @lunch, fed: [] }

pub fn start_round(index: Int) {
  @round_index = index
  @shift = Shift(rounds[index])
  @lunch = 0
}

pub fn choose_lunch(chosen: Int) {
  if not @shift.is_delivered(chosen) { @lunch = chosen }
}

task keep_time {
  var last_frame = await Window.next_frame()
  loop {
    now = await Window.next_frame()

    // A hidden tab gets no frames, so a long gap counts as a short one.
    pass_time(min(now - last_frame, 250.0) / 1000.0)
    last_frame = now
  }
}

fn pass_time(seconds: F64) {
  if Window.matches_media("(prefers-reduced-motion: reduce)") { return }
  @phase = (@phase + spin * seconds).floor_mod(tau)
}
