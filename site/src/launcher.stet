// The controls for a throw.
import icons { Icon }
import ./choosing
import ./game
import ./rules/aim { highest_speed, lowest_speed, widest_angle }
import ./wording

pub view Launcher() {
  <div class="launcher">
    <Dial
      name="Angle"
      reading={wording.angle(game.aim.angle)}
      number={game.aim.angle}
      low={-widest_angle}
      high={widest_angle}
      less="Aim further left"
      more="Aim further right"
      on.turn={game.set_aim(game.aim.nudged(value, 0))}
    />
    <Dial
      name="Speed"
      reading={wording.speed(game.aim.meters_a_second())}
      number={game.aim.speed}
      low={lowest_speed}
      high={highest_speed}
      less="Throw softer"
      more="Throw harder"
      on.turn={game.set_aim(game.aim.nudged(0, value))}
    />

    // It's never disabled outright, which would take the keyboard's focus away at every throw.
    <button id="throw" class="primary throw" aria-disabled={game.is_in_air} on.click={press(event)}>
      match game.activity {
        _ if not game.go.is_complete() => "Throw"
        :making | :trying => "Back to the draft"
        :playing_shared(_) => "Back to the twelve"
        :playing_twelve(_) if choosing.next_round is none => "Back to round 1"
        :playing_twelve(_) => "Next round"
      }
    </button>
  </div>
}

// The second half of a double click on "Next round" would otherwise waste a throw.
fn press(event: PointerEvent) {
  if event.click_count <= 1 { choosing.throw_or_move_on() }
}

// A slider, with a button at each end for single steps. `on.turn` is sent the size of the change.
view Dial(
  name: Str,
  reading: Str,
  number: Int,
  low: Int,
  high: Int,
  less: Str,
  more: Str,
  on.turn: Int,
) {
  <div class="dial">
    <span class="dial-name">{name}</span>
    <span class="reading">{reading}</span>
    <button class="icon small" aria-label={less} on.click={on.turn(-1)}>
      <Icon name={icons.minus}/>
    </button>
    <input
      type="range"
      aria-label={name}
      aria-valuetext={reading}
      min={low}
      max={high}
      value={number}
      on.input={on.turn(value - number)}
    />
    <button class="icon small" aria-label={more} on.click={on.turn(1)}>
      <Icon name={icons.plus}/>
    </button>
  </div>
}
