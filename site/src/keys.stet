// The page's keyboard shortcuts.
import widgets/shortcuts { Command }
import ./desk
import ./replay

type Shortcut = play | back | next | undo | redo

const commands: List<Command<Shortcut>> = [
  Command { id: :play, label: "Play or pause", keys: "p" },
  Command { id: :back, label: "Previous step", keys: "b" },
  Command { id: :next, label: "Next step", keys: "n" },
  Command { id: :undo, label: "Undo", keys: "mod+z" },
  Command { id: :redo, label: "Redo", keys: "mod+shift+z" },
]

var listener = shortcuts.Listener()

pub fn press(key: KeyEvent) {
  shortcut = @listener.press(key, commands) else return
  match shortcut {
    :play => replay.play_or_pause()
    :back => replay.go_to(replay.position - 1)
    :next => replay.go_to(replay.position + 1)
    :undo => desk.undo_change()
    :redo => desk.redo_change()
  }
}
