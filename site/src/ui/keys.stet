import widgets/shortcuts { Command }
import ./clock
import ./controls
import ./overlay

pub type Shortcut = play | skip | peek | help

pub const commands: List<Command<Shortcut>> = [
  Command { id: :play, label: "Play or pause", keys: "p" },
  Command { id: :skip, label: "Skip to the next morning", keys: "n" },
  Command { id: :peek, label: "Show or hide the real shelves", keys: "r" },
  Command { id: :help, label: "Open this guide", keys: "?" },
]

pub fn run_shortcut(shortcut: Shortcut) {
  match shortcut {
    :play => clock.play_or_pause()
    :skip => clock.skip_to_morning()
    :peek => controls.show_shelves(not controls.shows_shelves)
    :help => overlay.open(:guide)
  }
}
