// The keyboard's shortcuts.
import widgets/shortcuts { Command }
import ./help_view { open_help }
import ./panels
import ./replay

pub type Action = toggle | step(minutes: Int) | move_trace(lines: Int) | close | help

pub const commands: List<Command<Action>> = [
  Command { id: :toggle, label: "Play or pause", keys: "p" },
  Command { id: :step(-1), label: "Back a minute", keys: "left" },
  Command { id: :step(1), label: "On a minute", keys: "right" },
  Command { id: :step(-60), label: "Back an hour", keys: "shift+left" },
  Command { id: :step(60), label: "On an hour", keys: "shift+right" },
  Command { id: :move_trace(1), label: "Trace the line below", keys: "j" },
  Command { id: :move_trace(-1), label: "Trace the line above", keys: "k" },
  Command { id: :close, label: "Close the trace, or else the complaint", keys: "escape" },
  Command { id: :help, label: "Show this help", keys: "?" },
]

var listener = shortcuts.Listener()

pub fn press(event: KeyEvent) {
  chosen = @listener.press(event, commands) else return
  match chosen {
    :toggle => if not event.repeat { replay.toggle() }
    :step(minutes) => replay.step(minutes)
    :move_trace(lines) => panels.move_trace(lines)
    :close => if not event.repeat { panels.close_frontmost() }
    :help => open_help()
  }
}
