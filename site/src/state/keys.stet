// The keyboard's shortcuts.
import widgets/shortcuts { Command }
import ../play/hand { Way }
import ./holding
import ./moves
import ./trial

pub type Action = nudge(Way) | turn | lay | put_back | cancel | send | carry_on | hint | undo | redo

const while_holding: List<Command<Action>> = [
  Command { id: :nudge(:left), label: "Move the slab left", keys: "left" },
  Command { id: :nudge(:right), label: "Move it right", keys: "right" },
  Command { id: :nudge(:down), label: "Move it under an overhang", keys: "shift+down" },
  Command { id: :nudge(:up), label: "Move it on top of one", keys: "shift+up" },
  Command { id: :turn, label: "Turn it", keys: "r" },
  Command { id: :lay, label: "Lay it", keys: "down" },
  Command { id: :put_back, label: "Put it on the pile", keys: "backspace" },
  Command { id: :cancel, label: "Leave it where it was", keys: "escape" },
]

const at_any_time: List<Command<Action>> = [
  Command { id: :send, label: "Send them over, or hurry", keys: "g" },
  Command { id: :carry_on, label: "Carry on after a fall", keys: "c" },
  Command { id: :hint, label: "Ask for a hint", keys: "h" },
  Command { id: :undo, label: "Undo", keys: "mod+z" },
  Command { id: :redo, label: "Redo", keys: "mod+shift+z" },
]

pub const all = while_holding + at_any_time

var listener = shortcuts.Listener()

pub fn press(event: KeyEvent) {
  commands = if holding.held is none { at_any_time } else { all }
  match @listener.press(event, commands) else return {
    :nudge(way) => holding.nudge(way)
    :turn => holding.turn()
    :lay => holding.let_go()
    :put_back => holding.put_back()
    :cancel => holding.cancel()
    :send => if trial.is_under_way { trial.hurry() } else { moves.send_over() }
    :carry_on => moves.carry_on()
    :hint => moves.ask_for_hint()
    :undo => moves.undo()
    :redo => moves.redo()
  }
}
