// The keys for Undo and Redo go first to the typing in a field, and only then to the study.
import widgets/shortcuts { Command }
import ./typing
import ./workspace

type Shortcut = undo | redo | redo_typing

const commands = [
  Command { id: Shortcut.undo, label: "Undo", keys: "mod+z" },
  Command { id: Shortcut.redo, label: "Redo", keys: "mod+shift+z" },
  Command { id: Shortcut.redo_typing, label: "Redo typing", keys: "mod+y" },
]

var listener = shortcuts.Listener()

pub fn press(key: KeyEvent, may_change_study: Bool = true) {
  // Outside a field, Ctrl+Y is the browser's. In one, the listener would leave it all three.
  heard = if key.in_text_field { commands[..] } else { commands[..2] }
  shortcut = @listener.press(KeyEvent { ..key, in_text_field: false }, heard) else return
  match shortcut {
    :undo => if typing.offer_undo() == :study and may_change_study { workspace.undo_change() }
    :redo => if typing.offer_redo() == :study and may_change_study { workspace.redo_change() }
    :redo_typing => _ = typing.offer_redo()
  }
}
