// Where the focus and the scroll go when a panel opens or closes. The ids are those of the views.
import ./tracing { Traced }

pub fn enter_trace() {
  Window.scroll_into_view("trace")
  Window.focus("trace-heading")
}

// The focus goes back to the spell or the line that the trace is of.
pub fn leave_trace(traced: Traced) {
  if traced.past_reading is some(minute) {
    Window.focus("spell-{minute}")
  } else {
    Window.focus("trace-{traced.building.name}")
  }
}

pub fn enter_complaint() {
  Window.scroll_into_view("complaint")
  Window.focus("complaint-heading")
}

pub fn leave_complaint() { Window.focus("take-complaint") }

// A link's panel may be below the board. Going only as far as its story leaves a wide window alone.
pub fn scroll_to_linked_panel() { Window.scroll_into_view("story") }
