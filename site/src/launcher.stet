// The controls for a throw.
import icons { Icon }
import ./game
import ./rules/aim { highest_speed, lowest_speed, widest_angle }
import ./wording

pub view Launcher() {
  <div class="launcher">
    <Dial
      name="Angle"
      reading={wording.angle(game.aim.angle)}
      number={game.aim.angle}
      low={-widest_angle}
      high={widest_angle}
      less="Aim further left"
      more="Aim further right"
      on.turn={game.set_aim(game.aim.nudged(value, 0))}
    />
    <Dial
      name="Speed"
      reading={wording.speed(game.aim.meters_a_second())}
      number={game.aim.speed}
      low={lowest_speed}
      high={highest_speed}
      less="Throw softer"
      more="Throw harder"
      on.turn={game.set_aim(game.aim.nudged(0, value))}
    />

    // It's never disabled outright, which would take the keyboard's focus away at every throw.
    <button id="throw" class="primary throw" aria-disabled={game.is_in_air} on.click={press(event)}>
      if not game.go.is_complete() {
        "Throw"
      } else if game.is_trying {
        "Back to the draft"
      } else if game.round_index is none {
        "Back to the twelve"
      } else if game.next_round is not none {
        "Next round"
      } else {
        "Back to round 1"
      }
    </button>
  </div>
}

// The second half of a double click on "Next round" would otherwise waste a throw.
fn press(event: PointerEvent) {
  if event.click_count <= 1 { game.throw_or_move_on() }
}

// A slider, with a button at each end for single steps. `on.turn` is sent the size of the change.
view Dial(
  name: Str,
  reading: Str,
  number: Int,
  low: Int,
  high: Int,
  less: Str,
  more: Str,
  on.turn: Int,
) {
  <div class="dial">
    <span class="dial-name">{name}</span>
    <span class="reading">{reading}</span>
    <button class="icon small" aria-label={less} on.click={on.turn(-1)}>
      <Icon name={icons.minus}/>
    </button>
    <input
      type="range"
      aria-label={name}
      aria-valuetext={reading}
      min={low}
      max={high}
      value={number}
      on.input={on.turn(value - number)}
    />
    <button class="icon small" aria-label={more} on.click={on.turn(1)}>
      <Icon name={icons.plus}/>
    </button>
  </div>
}
