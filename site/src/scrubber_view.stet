// The slider that scrubs through the day. A browser's own moves as soon as a finger lands, even one
// that goes on to scroll the page. So that's kept for keys and screen readers, and the pointer is
// followed here.
import browser
import ./chart { Scale }
import ./clock

// How many pixels a finger may stray before a browser stops taking it for a tap, and decides
// whether it's scrolling. That depends on the device, and lies between these.
const least_slop = 8.0
const most_slop = 16.0

// A finger is undecided until it has plainly gone sideways. If it's lifted before then, it was
// either a tap or the stopping of a page that was coasting, and only a tap is followed by a click.
type Stage = undecided | dragging | lifted

data Press { pointer: Int, x: F64, y: F64, stage: Stage }

// How much further it has gone across than up or down.
fn Press.sideways(self, event: PointerEvent) -> F64 {
  (event.client_x - @x).abs() - (event.client_y - @y).abs()
}

// The playhead is two pixels wide, and its middle goes under the pointer.
fn minute_under(event: PointerEvent) -> Int {
  day = Scale { low: clock.midnight, high: clock.last_minute, from: 1.0, to: event.width - 1.0 }
  day.value_at(event.x)
}

pub view Scrubber(now: Int, children: view(), on.scrub: Int) {
  var press: Press? = none

  fn land(event: PointerEvent) {
    if event.button != 0 { return }
    stage: Stage = if event.touch or event.pen { :undecided } else { :dragging }
    @press = Press { pointer: event.id, x: event.client_x, y: event.client_y, stage }
    follow(event, most_slop)
  }

  fn follow(event: PointerEvent, slop: F64) {
    if edit @press is some(press) and press.pointer == event.id {
      if press.stage == :undecided and press.sideways(event) >= slop { press.stage = :dragging }
      if press.stage == :dragging { on.scrub(minute_under(event)) }
    }
  }

  fn lift(event: PointerEvent) {
    follow(event, least_slop)
    if @press is some(press) and press.pointer == event.id {
      @press = if press.stage == :undecided { Press { ..press, stage: :lifted } } else { none }
    }
  }

  // A press gives the slider the keys. `Window.focus` would scroll the page under the pointer.
  fn pass_focus() {
    slider = document.get_element_by_id("time-of-day") else panic("the slider is always drawn")
    slider.focus(prevent_scroll: true)
  }

  <div
    class="scrubber"
    role="presentation"
    tabindex="-1"
    on.pointerdown={land(event)}
    on.pointermove={follow(event, most_slop)}
    on.pointerup={lift(event)}
    on.pointercancel={@press = none}
    // A menu swallows the release of the button that opened it.
    on.contextmenu={if not event.touch { @press = none }}
    on.focus={pass_focus()}
    on.click={if @press?.stage == :lifted { on.scrub(minute_under(event)) }}
  >
    <input
      id="time-of-day"
      type="range"
      aria-label="Time of day"
      aria-valuetext={clock.text(now)}
      min={clock.midnight}
      max={clock.last_minute}
      value={now}
      on.input={on.scrub(value)}
    />
    children()
  </div>
}
