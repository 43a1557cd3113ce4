// What each key does in the game.
import widgets/shortcuts { Command }
import ../cursor
import ../game
import ../rules/grid { Square }
import ../showing

pub type Action = up | down | left | right | undo | restart | hint | take_over

pub const commands: List<Command<Action>> = [
  Command { id: Action.up, label: "Look up", keys: "up" },
  Command { id: Action.down, label: "Look down", keys: "down" },
  Command { id: Action.left, label: "Look left", keys: "left" },
  Command { id: Action.right, label: "Look right", keys: "right" },
  Command { id: Action.undo, label: "Undo", keys: "z" },
  Command { id: Action.restart, label: "Restart", keys: "r" },
  Command { id: Action.hint, label: "Hint", keys: "h" },
  Command { id: Action.take_over, label: "Take over", keys: "t" },
]

var listener = shortcuts.Listener()

// Takes every key that's pressed outside a dialog. `square` is the one whose button it presses.
pub fn press(key: KeyEvent, square: Square? = none) {
  if not showing.lets_through(key) { return }
  if @listener.press(key, commands) is some(action) {
    run(action, key)
  } else if square is some(focused) {
    // The mouse and Undo both move the cursor, and leave the focus behind.
    if cursor.square is none { cursor.point_at(focused) } else { fly_to_cursor() }
  } else if key.key == "Enter" and key.target_is_self {
    // Nothing has the focus. A control that has it answers Enter itself.
    key.prevent_default()
    fly_to_cursor()
  }
}

fn run(action: Action, key: KeyEvent) {
  match action {
    :up => step_cursor(0, -1)
    :down => step_cursor(0, 1)
    :left => step_cursor(-1, 0)
    :right => step_cursor(1, 0)
    // A held R restarts once, or it would wipe out each move that's clicked while it's still down.
    :restart if key.repeat => {}
    :undo | :restart if game.is_showing => showing.call_off_by(key)
    :undo => game.undo()
    :restart => game.restart()
    :hint => game.ask_for_hint()
    :take_over => showing.take_over_by(key)
  }
}

fn fly_to_cursor() {
  if cursor.square is some(square) { game.fly(square) }
}

// Moves the cursor by one square, starting from the mosquito.
fn step_cursor(across: Int, down: Int) {
  attempt = game.attempt else return
  from = cursor.square else attempt.now().mosquito
  to = Square.at(from.column + across, from.row + down) else from
  cursor.point_at(to)
  Window.focus(cursor.button_id(to))
}
