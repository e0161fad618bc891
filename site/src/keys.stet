// The keyboard. Space and Enter are left to whichever button has the focus.
import widgets/shortcuts { Command }
import ./choosing
import ./clock
import ./game

pub type Action = nudge(degrees: Int, tenths: Int) | throw | next_lunch | replay

pub const commands: List<Command<Action>> = [
  Command { id: :nudge(-1, 0), label: "Aim left", keys: "left" },
  Command { id: :nudge(1, 0), label: "Aim right", keys: "right" },
  Command { id: :nudge(0, 1), label: "Harder", keys: "up" },
  Command { id: :nudge(0, -1), label: "Softer", keys: "down" },
  Command { id: :throw, label: "Throw, or go on", keys: "t" },
  Command { id: :next_lunch, label: "Take another lunch", keys: "l" },
  Command { id: :replay, label: "Skip, or replay", keys: "r" },
]

var listener = shortcuts.Listener()

pub fn press(event: KeyEvent) {
  if game.activity == :making { return }
  if event.key.starts_with("Arrow") and is_on_slider() { return }
  chosen = @listener.press(event, commands) else return
  match chosen {
    :nudge(degrees, tenths) => game.set_aim(game.aim.nudged(degrees, tenths))

    // A key that's held down would otherwise waste throws.
    _ if event.repeat => return
    :throw => choosing.throw_or_move_on()
    :next_lunch => game.choose_next_lunch()
    :replay => clock.skip_or_replay()
  }
}

fn is_on_slider() -> Bool {
  not Window.find("input[type=range]:focus", "type").is_empty()
}
