// The keyboard's shortcuts. "How to play" lists the same commands that the keys run.
import widgets/shortcuts { Command }
import ./playback
import ./staging

pub type Shortcut = run | back | forward | finish | add | undo | redo | how_to_play

pub const commands: List<Command<Shortcut>> = [
  Command { id: :run, label: "Run or pause", keys: "r" },
  Command { id: :back, label: "Back one tick", keys: "," },
  Command { id: :forward, label: "Forward one tick", keys: "." },
  Command { id: :finish, label: "Skip to the end", keys: "e" },
  Command { id: :add, label: "Add a passenger", keys: "a" },
  Command { id: :undo, label: "Undo a change of passengers", keys: "mod+z" },
  Command { id: :redo, label: "Redo it", keys: "mod+shift+z" },
  Command { id: :how_to_play, label: "How to play", keys: "?" },
]

var listener = shortcuts.Listener()
pub var shows_how_to_play = false

pub fn show_how_to_play(is_shown: Bool) { @shows_how_to_play = is_shown }

pub fn press(key: KeyEvent) {
  // The only fields that take typing are the passengers', and no shortcut is a digit.
  shortcut = @listener.press(KeyEvent { ..key, in_text_field: false }, commands) else return
  match shortcut {
    :run => playback.toggle()
    :back => playback.seek(playback.tick - 1)
    :forward => playback.seek(playback.tick + 1)
    :finish => playback.seek(playback.last_tick)
    :add => staging.add_passenger()
    :undo => staging.go_back()
    :redo => staging.go_forward()
    :how_to_play => show_how_to_play(true)
  }
}
