// Which trace and which complaint are open. Opening either pauses the replay, but nothing here
// moves its clock or adds to the browser's history.
import ./address
import ./clock { DayMinute }
import ./complaint { Complaint, usual_since }
import ./focus
import ./network { Building }
import ./replay
import ./tracing { Traced }

pub var traced: Traced? = address.read_trace(replay.played)

// It stays open behind a trace, and comes back when that's closed.
pub var complaint: Complaint? = address.read_complaint(replay.now)

task show_linked_panel {
  if @traced is not none or @complaint is not none { focus.scroll_to_linked_panel() }
}

// Has just these open, and leaves the focus where it is.
pub fn set(trace: Traced?, taken: Complaint?) {
  @traced = trace
  @complaint = taken
}

fn open_trace(trace: Traced) {
  replay.pause()
  @traced = trace
  focus.enter_trace()
}

pub fn open_past_trace(building: Building, read_at: DayMinute) {
  open_trace(Traced { building, past_reading: read_at })
}

pub fn toggle_trace(building: Building) {
  if @traced?.building == building { close_trace() } else { open_trace(Traced { building }) }
}

// With no trace open, this starts from the top of the board.
pub fn move_trace(lines: Int) {
  position = if @traced is some(trace) { Int(trace.building) + lines } else { 0 }
  open_trace(Traced { building: Building.all[position.clamp(0, Building.all.size - 1)] })
}

pub fn close_trace() {
  if @traced is some(trace) { focus.leave_trace(trace) }
  @traced = none
}

// This is for when the clock moves, so the focus stays on whatever moved it.
pub fn close_past_trace() {
  if @traced?.past_reading is not none { @traced = none }
}

pub fn take_complaint() {
  replay.pause()
  set(none, Complaint(@traced?.building else :town_baths, usual_since(replay.now)))
  focus.enter_complaint()
}

pub fn amend_complaint(amended: Complaint) { @complaint = amended }

pub fn close_complaint() {
  if @complaint is not none { focus.leave_complaint() }
  @complaint = none
}

pub fn close_frontmost() {
  if @traced is none { close_complaint() } else { close_trace() }
}
