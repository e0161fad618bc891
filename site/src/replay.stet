// The bar that drives both pictures. It skips to the end of a flight or plays it again.
import icons { Icon }
import ./clock
import ./game
import ./wording

pub view ReplayBar() {
  live is_playing = clock.shown?.is_playing == true

  <div class="replay">
    <button disabled={clock.playback is none} on.click={clock.skip_or_replay()}>
      if game.is_in_air {
        <Icon name={icons.skip_forward}/>
        "Skip"
      } else if @is_playing {
        <Icon name={icons.pause}/>
        "Pause"
      } else {
        <Icon name={icons.play}/>
        "Replay"
      }
    </button>
    <input
      type="range"
      aria-label="Time since the throw"
      aria-valuetext={wording.time(clock.shown?.seconds else 0.0)}
      min="0"
      max={clock.playback?.attempt.flight.end else 1}
      value={clock.shown?.instant() else 0}
      disabled={clock.playback is none or game.is_in_air}
      on.input={clock.seek(value)}
    />
    <span class="clock">{wording.time(clock.shown?.seconds else 0.0)}</span>
    <label>
      <input
        type="checkbox"
        role="switch"
        checked={clock.is_slow}
        on.change={clock.set_slow(checked)}
      />
      "Slow motion"
    </label>
  </div>
}
