// The keyboard's shortcuts.
import widgets/shortcuts { Command }
import ./game
import ./logbook/settings
import ./rhythm { ticks_per_second }
import ./timeline

pub type Action = nudge(ticks: Int) | watch_again | skip_wait | toggle_mute | help

// A key that doesn't suit the moment does nothing, so the list is the same all through a trip.
pub const commands: List<Command<Action>> = [
  Command { id: Action.nudge(-1), label: "Mark a tick earlier", keys: "left" },
  Command { id: Action.nudge(1), label: "Mark a tick later", keys: "right" },
  Command {
    id: Action.nudge(-ticks_per_second),
    label: "Mark a second earlier",
    keys: "shift+left",
  },
  Command { id: Action.nudge(ticks_per_second), label: "Mark a second later", keys: "shift+right" },
  Command { id: Action.watch_again, label: "Watch again", keys: "r" },
  Command { id: Action.skip_wait, label: "Skip the wait", keys: "s" },
  Command { id: Action.toggle_mute, label: "Sound on or off", keys: "m" },
  Command { id: Action.help, label: "How to play", keys: "?" },
]

var listener = shortcuts.Listener()

pub fn press(key: KeyEvent) {
  chosen = @listener.press(key, commands) else return
  match chosen {
    :nudge(ticks) => {
      game.nudge_mark(ticks)
      timeline.focus_mark()
    }
    :watch_again => game.act(:watch_again)
    :skip_wait => game.act(:skip_wait)
    :toggle_mute => if not key.repeat { settings.toggle_mute() }
    :help => game.show_help(true)
  }
}
