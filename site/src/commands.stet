// The keyboard shortcuts.
import widgets/shortcuts { Command }
import ./game

pub type Shortcut = open_kiln | sawdust_pit | next_color | end_day | undo | redo

pub live all: List<Command<Shortcut>> = [
  Command { id: Shortcut.open_kiln, label: "Dig for the open kiln", keys: "1" },
  Command { id: Shortcut.sawdust_pit, label: "Dig for the sawdust pit", keys: "2" },
  Command { id: Shortcut.next_color, label: "Build with the next color", keys: "c" },
  Command { id: Shortcut.end_day, label: "Fire, and end the day", keys: "f" },
  Command { id: Shortcut.undo, label: "Undo", keys: "mod+z" },
  Command { id: Shortcut.redo, label: "Redo", keys: "mod+shift+z" },
]

var listener = shortcuts.Listener()

pub fn press(event: KeyEvent) {
  shortcut = @listener.press(event, @all) else return
  match shortcut {
    :open_kiln => game.choose_kiln(:open)
    :sawdust_pit => game.choose_kiln(:sawdust)
    :next_color => game.choose_next_color()
    :end_day => game.end_day()
    :undo => game.undo()
    :redo => game.redo()
  }
}
