// The keyboard shortcuts.
import widgets/shortcuts { Command }
import ./office
import ./playback
import ./rules/plan { Day }

pub type Shortcut = play | look(days: Int) | bill | undo | redo

pub const commands: List<Command<Shortcut>> = [
  Command { id: :play, label: "Play or pause", keys: "p" },
  Command { id: :look(-1), label: "The day before", keys: "," },
  Command { id: :look(1), label: "The day after", keys: "." },
  Command { id: :bill, label: "Skip to the bill", keys: "b" },
  Command { id: :undo, label: "Undo", keys: "mod+z" },
  Command { id: :redo, label: "Redo", keys: "mod+shift+z" },
]

pub fn run(shortcut: Shortcut) {
  match shortcut {
    :play => playback.play_or_pause()
    :look(days) => playback.go_to_day(Day.of(playback.today + days) else playback.today)
    :bill => playback.finish()
    :undo => office.undo_change()
    :redo => office.redo_change()
  }
}
