// The help, which says how to read the board and lists the keyboard's shortcuts.
import widgets/dialog
import widgets/shortcuts
import ./keys
import ./meters
import ./replay
import ./words { degrees }

var is_open = false

pub fn open_help() {
  replay.pause()
  @is_open = true
}

pub view Help() {
  if @is_open {
    <dialog.Dialog class="help" aria-label="How to read the board" on.close={@is_open = false}>
      <h2 tabindex="-1" autofocus>"How to read the board"</h2>
      <p>
        "Hot water can take four hours to cross Eldwick. Each line says when the water that’s "
        "there now " <b>"left the plant"</b> ", how warm it " <b>"should be"</b>
        " after its journey, and how warm the meter says it " <b>"is"</b> "."
      </p>
      <p>
        "When the boiler trips, a stretch of " <b class="cold">"cool water"</b>
        " travels down the board. It’s due at each building at the present flow, so the times move "
        "as demand does. The time that’s struck out was the first forecast. The ticks on the pipes "
        "mark the water that left on each hour."
      </p>
      <p>
        "A building that’s more than {degrees(meters.tolerance)} below what it should be has a "
        "fault of its own, and needs the van. A trip can hide such a fault, so the call lasts until "
        "steady water shows it mended, or the meter falls silent. A silent meter is never judged "
        "either way."
      </p>
      <p>
        "When a tenant rings, " <b>"take a complaint"</b> ", and say which building has been cold "
        "since when. It gives you an answer for them, and lists that time as spells of one status, "
        "up to the minute on the clock. Choose a spell to trace its coldest reading. That trace "
        "tells how things stood then, and closing it or moving the clock brings the complaint back. "
        "The address keeps both, and choosing a call under “So far today” opens its complaint."
      </p>
      <p>
        "The line above a complaint’s spells adds up the time " <b>"short of heat"</b>
        ": from the building’s own fault while the van was called for, and from a trip while it "
        "was only cool from that. The share of good heat is rounded down, and a minute when the "
        "meter was silent or read high counts as neither short nor good."
      </p>
      <shortcuts.Sheet commands={keys.commands}/>
      <footer><button on.click={@is_open = false}>"Close"</button></footer>
    </dialog.Dialog>
  }
}
