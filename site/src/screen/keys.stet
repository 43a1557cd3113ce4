// The keyboard's shortcuts.
import widgets/shortcuts { Command }
import ../game
import ./board { step_cursor }

pub type Action = up | down | left | right | undo | restart | hint | take_over

pub const commands: List<Command<Action>> = [
  Command { id: Action.up, label: "Look up", keys: "up" },
  Command { id: Action.down, label: "Look down", keys: "down" },
  Command { id: Action.left, label: "Look left", keys: "left" },
  Command { id: Action.right, label: "Look right", keys: "right" },
  Command { id: Action.undo, label: "Undo", keys: "z" },
  Command { id: Action.restart, label: "Restart", keys: "r" },
  Command { id: Action.hint, label: "Hint", keys: "h" },
  Command { id: Action.take_over, label: "Take over", keys: "t" },
]

// The keys whose latest press ended a showing. Their repeats would go on to change the player's own
// moves, so they're ignored.
var spent = Set<Text>()

pub fn note(key: KeyEvent, ends_showing: Bool) {
  if ends_showing { @spent.add(key.code) } else { _ = @spent.swap_remove(key.code) }
}

pub fn is_spent(key: KeyEvent) -> Bool { key.repeat and @spent.has(key.code) }

pub fn run(action: Action, is_repeat: Bool) {
  match action {
    :up => step_cursor(0, -1)
    :down => step_cursor(0, 1)
    :left => step_cursor(-1, 0)
    :right => step_cursor(1, 0)
    :undo => game.undo()
    :restart => if not is_repeat { game.restart() }
    :hint => game.ask_for_hint()
    :take_over => game.take_over()
  }
}
