// The bar that drives both pictures. It skips to the end of a flight or plays it again.
import icons { Icon }
import ./game
import ./wording

pub view ReplayBar() {
  live is_playing = game.shown?.is_playing == true

  <div class="replay">
    <button disabled={game.playback is none} on.click={game.skip_or_replay()}>
      if game.is_in_air {
        <Icon name={icons.skip_forward}/>
        "Skip"
      } else if @is_playing {
        <Icon name={icons.pause}/>
        "Pause"
      } else {
        <Icon name={icons.play}/>
        "Replay"
      }
    </button>
    <input
      type="range"
      aria-label="Time since the throw"
      aria-valuetext={wording.time(game.shown?.seconds else 0.0)}
      min="0"
      max={game.playback?.attempt.flight.end else 1}
      value={game.shown?.instant() else 0}
      disabled={game.playback is none or game.is_in_air}
      on.input={game.seek(value)}
    />
    <span class="clock">{wording.time(game.shown?.seconds else 0.0)}</span>
    <label>
      <input
        type="checkbox"
        role="switch"
        checked={game.is_slow}
        on.change={game.set_slow(checked)}
      />
      "Slow motion"
    </label>
  </div>
}
