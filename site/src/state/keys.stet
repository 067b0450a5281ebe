// Playing by the keyboard.
import widgets/shortcuts
import ../rules/spots { Spot }
import ./game
import ./hand
import ./porter
import ./replay

pub type Shortcut = undo | redo | let_go | notes

pub const commands: List<shortcuts.Command<Shortcut>> = [
  shortcuts.Command { id: :undo, label: "Undo", keys: "mod+z" },
  shortcuts.Command { id: :redo, label: "Redo", keys: "mod+shift+z" },
  shortcuts.Command { id: :let_go, label: "Never mind", keys: "escape" },
  shortcuts.Command { id: :notes, label: "Notes", keys: "n" },
]

// N works as a capital too, like an initial. That needs no line in the help.
const capital_n = shortcuts.Command { id: Shortcut.notes, label: "Notes", keys: "shift+n" }

var listener = shortcuts.Listener()

pub fn press_anywhere(event: KeyEvent) {
  shortcut = @listener.press(event, commands + [capital_n]) else return
  if replay.showing is not none {
    if shortcut == :let_go { replay.close() }
    return
  }

  if shortcut == :let_go or (shortcut != :notes and not hand.is_noting) { hand.let_go() }
  match shortcut {
    :undo => game.undo_change()
    :redo => game.redo_change()
    :let_go => porter.dismiss()
    :notes => if not event.repeat { hand.set_noting(not hand.is_noting) }
  }
}

pub fn press_on(spot: Spot, event: KeyEvent) {
  if event.ctrl or event.meta or event.alt { return }
  match event.key {
    "ArrowLeft" => move_focus(spot, -1, 0)
    "ArrowRight" => move_focus(spot, 1, 0)
    "ArrowUp" => move_focus(spot, 0, -1)
    "ArrowDown" => move_focus(spot, 0, 1)
    "Backspace" | "Delete" => hand.delete(spot)
    "x" | "X" => hand.write(spot, :nobody)
    else => {
      guest =
        game.clues.guests.first_where(it => it.initial() == event.key.upper_ascii()) else return
      hand.write(spot, :guest(guest))
    }
  }

  event.prevent_default()
}

fn move_focus(from: Spot, across: Int, down: Int) {
  to = game.scene.neighbor(from, across, down) else return
  Window.focus_match("[data-spot='{to.title(game.clues)}']", 0)
}
