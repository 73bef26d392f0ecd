// Playing by the keyboard.
import widgets/shortcuts { Command }
import ./game
import ./holding
import ./items { Item }

pub type Key = left | right | up | down | turn | reshape | take_out | put_back | undo | redo

pub const commands: List<Command<Key>> = [
  Command { id: Key.turn, label: "Turn it", keys: "r" },
  Command { id: Key.reshape, label: "Change its form", keys: "f" },
  Command { id: Key.left, label: "Move it left", keys: "left" },
  Command { id: Key.right, label: "Move it right", keys: "right" },
  Command { id: Key.up, label: "Move it up", keys: "up" },
  Command { id: Key.down, label: "Move it down", keys: "down" },
  Command { id: Key.take_out, label: "Take it out", keys: "backspace" },
  Command { id: Key.put_back, label: "Put it back", keys: "escape" },
  Command { id: Key.undo, label: "Undo", keys: "mod+z" },
  Command { id: Key.redo, label: "Redo", keys: "mod+shift+z" },
]

var listener = shortcuts.Listener()

pub fn press(event: KeyEvent) {
  // With an empty hand, the arrow keys are left to scroll the page.
  held = holding.held
  usable = commands.filter(command => held is not none or command.id is :undo | :redo)
  key = @listener.press(event, usable) else return
  match key {
    :left => move(-1, 0)
    :right => move(1, 0)
    :up => move(0, -1)
    :down => move(0, 1)
    :turn => holding.turn()
    :reshape => if holding.hand is some(hand) { holding.reshape(hand.piece.form.next()) }
    :take_out => holding.take_out()
    :put_back => holding.put_back()
    :undo => game.step_back()
    :redo => game.step_forward()
  }

  if held is some(item) { return_focus(item) }
}

pub fn pick_up(item: Item) {
  holding.pick_up(item)
  move(0, 0)
}

pub fn let_go() {
  item = holding.held else return
  holding.let_go()
  return_focus(item)
}

// The pack takes the focus, so that Enter drops the piece and doesn't press some button.
fn move(x: Int, y: Int) {
  holding.nudge(x, y)
  Window.focus("pack")
}

fn return_focus(item: Item) {
  if holding.hand is none { Window.focus("card-{item.name}") }
}
