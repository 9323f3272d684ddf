// The keyboard. The help sheet is drawn from this same list.
import widgets/shortcuts { Command }
import ./aim
import ./play
import ./vector { Vector }

pub type Action = nudge(x: Int, y: Int) | pick(Int) | throw | put_down | hint

// A small step is no more than an open cup's leeway, so the arrow keys can always find its lob.
const small_step = 5
const big_step = 30

pub const listed: List<Command<Action>> = [
  Command { id: :nudge(-small_step, 0), label: "Aim left", keys: "left" },
  Command { id: :nudge(small_step, 0), label: "Aim right", keys: "right" },
  Command { id: :nudge(0, -small_step), label: "Aim higher", keys: "up" },
  Command { id: :nudge(0, small_step), label: "Aim lower", keys: "down" },
  Command { id: :throw, label: "Throw", keys: "t" },
  Command { id: :put_down, label: "Stop aiming", keys: "escape" },
  Command { id: :hint, label: "Hint", keys: "h" },
]

// The help gives these in a sentence, since they would fill the sheet.
fn unlisted() -> List<Command<Action>> {
  var commands = List<Command<Action>>()
  for command in listed {
    :nudge(x, y) = command.id else continue
    leap = Action.nudge(x * big_step / small_step, y * big_step / small_step)
    commands.push(Command {
      id: leap,
      label: "{command.label}, in big steps",
      keys: "shift+{command.keys}",
    })
  }

  for weight in 1..=9 {
    commands.push(Command { id: :pick(weight), label: "Pick the {weight}", keys: "{weight}" })
  }

  commands
}

const every_command = listed + unlisted()

var listener = shortcuts.Listener()

pub fn press(event: KeyEvent) {
  // Only the arrows repeat. Holding T, or Enter on the Throw button, would repeat a miss.
  if event.repeat and event.key == "Enter" { event.prevent_default() }
  chosen = @listener.press(event, every_command) else return
  if event.repeat and chosen is not :nudge(_, _) { return }

  match chosen {
    :nudge(x, y) => aim.nudge(Vector { x: F64(x), y: F64(y) })
    :pick(weight) => play.pick(weight)
    :throw => aim.throw()
    :put_down => aim.cancel()
    :hint => play.ask_for_hint()
  }
}
