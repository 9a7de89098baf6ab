// The keyboard's shortcuts, and the help that lists them.
import widgets/dialog
import widgets/shortcuts { Command }
import ./meters
import ./replay
import ./words { degrees }

type Action = toggle | step(minutes: Int) | move_trace(lines: Int) | close | help

const commands: List<Command<Action>> = [
  Command { id: :toggle, label: "Play or pause", keys: "p" },
  Command { id: :step(-1), label: "Back a minute", keys: "left" },
  Command { id: :step(1), label: "On a minute", keys: "right" },
  Command { id: :step(-60), label: "Back an hour", keys: "shift+left" },
  Command { id: :step(60), label: "On an hour", keys: "shift+right" },
  Command { id: :move_trace(1), label: "Trace the line below", keys: "j" },
  Command { id: :move_trace(-1), label: "Trace the line above", keys: "k" },
  Command { id: :close, label: "Close the trace, or else the complaint", keys: "escape" },
  Command { id: :help, label: "Show this help", keys: "?" },
]

var listener = shortcuts.Listener()
var shows_help = false

pub fn press(event: KeyEvent) {
  chosen = @listener.press(event, commands) else return
  match chosen {
    :toggle => if not event.repeat { replay.toggle() }
    :step(minutes) => replay.step(minutes)
    :move_trace(lines) => replay.move_trace(lines)
    :close => if not event.repeat { close_panel() }
    :help => show_help()
  }
}

fn close_panel() {
  if replay.traced is none { replay.close_complaint() } else { replay.close_trace() }
}

pub fn show_help() {
  replay.pause()
  @shows_help = true
}

pub view Help() {
  if @shows_help {
    <dialog.Dialog class="help" aria-label="How to read the board" on.close={@shows_help = false}>
      <h2 tabindex="-1" autofocus>"How to read the board"</h2>
      <p>
        "Hot water can take four hours to cross Eldwick. Each line says when the water that’s "
        "there now " <b>"left the plant"</b> ", how warm it " <b>"should be"</b>
        " after its journey, and how warm the meter says it " <b>"is"</b> "."
      </p>
      <p>
        "When the boiler trips, a stretch of " <b class="cold">"cool water"</b>
        " travels down the board. It’s due at each building at the present flow, so the times move "
        "as demand does. The time that’s struck out was the first forecast. The ticks on the pipes "
        "mark the water that left on each hour."
      </p>
      <p>
        "A building that’s more than {degrees(meters.tolerance)} below what it should be has a "
        "fault of its own, and needs the van. A trip can hide such a fault, so the call lasts until "
        "steady water shows it mended, or the meter falls silent. A silent meter is never judged "
        "either way."
      </p>
      <p>
        "When a tenant rings, " <b>"take a complaint"</b> ", and say which building has been cold "
        "since when. It gives you an answer for them, and lists that time as spells of one status, "
        "up to the minute on the clock. Choose a spell to trace its coldest reading. That trace "
        "tells how things stood then, and closing it or moving the clock brings the complaint back. "
        "The address keeps both, and choosing a call under “So far today” opens its complaint."
      </p>
      <p>
        "The line above a complaint’s spells adds up the time " <b>"short of heat"</b>
        ": from the building’s own fault while the van was called for, and from a trip while it "
        "was only cool from that. The share of good heat is rounded down, and a minute when the "
        "meter was silent or read high counts as neither short nor good."
      </p>
      <shortcuts.Sheet commands={commands}/>
      <footer><button on.click={@shows_help = false}>"Close"</button></footer>
    </dialog.Dialog>
  }
}
