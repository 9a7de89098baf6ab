// Where the replay has got to. The whole day is private to this module, so the views can only see
// the part of it that has been played.
import router
import ./address
import ./board { Board }
import ./clock { DayMinute }
import ./complaint { Complaint, usual_since }
import ./focus
import ./log { Entry, Log }
import ./network { Building }
import ./tracing { Traced }

pub table Speed | minutes_a_second: Int {
  slow          | 1
  usual         | 5
  fast          | 20
}

// Where the day comes from. It's a port because markup can't call one, and so that a test can
// replay another day.
pub port Day {
  entries() -> List<Entry>
}

var whole_day = Log(Day.entries())

pub var now: DayMinute = address.read_minute()
pub var is_playing = false
pub var speed = Speed.usual

pub live played = @whole_day.until(@now)
pub live arrivals = Board(@played)
pub live is_over = @now == clock.last_minute

pub var traced: Traced? = address.read_trace(@played)

// It stays open behind a trace, and comes back when that's closed.
pub var complaint: Complaint? = address.read_complaint(@now)

// Plays or pauses. At the end of the day, it starts again from midnight.
pub fn toggle() {
  if @is_over { set_clock(clock.midnight) }
  @is_playing = not @is_playing
}

pub fn pause() { @is_playing = false }

// Moving the clock by hand pauses it, so that the chosen minute stays to be read.
pub fn go_to(minute: Int) {
  pause()
  set_clock(clock.within_day(minute))
}

// Moving the clock closes a spell's trace, so that's never of a minute that hasn't been played.
fn set_clock(minute: DayMinute) {
  if minute != @now and @traced?.past_reading is not none { @traced = none }
  @now = minute
}

pub fn step(minutes: Int) { go_to(@now + minutes) }

// Going back in time wipes later events off the page, so the browser's Back button is the way to
// return to them.
fn travel(minute: Int, trace: Traced?, taken: Complaint?) {
  if minute != @now {
    router.replace(address.of(@now, @traced, @complaint))
    router.step(address.of(clock.within_day(minute), trace, taken))
  }

  go_to(minute)
  @traced = trace
  @complaint = taken
}

// Goes to a minute, and traces that building's reading there, or else none.
pub fn jump(minute: Int, building: Building?) {
  travel(minute, building.map(it => Traced { building: it }), @complaint)
  if building is not none { focus.enter_trace() }
}

pub fn trace_spell(building: Building, coldest: DayMinute) {
  pause()
  @traced = Traced { building, past_reading: coldest }
  focus.enter_trace()
}

pub fn toggle_trace(building: Building) {
  if @traced?.building == building { close_trace() } else { jump(@now, building) }
}

// With no trace open, this starts from the top of the board.
pub fn move_trace(lines: Int) {
  position = if @traced is some(trace) { Int(trace.building) + lines } else { 0 }
  jump(@now, Building.all[position.clamp(0, Building.all.size - 1)])
}

pub fn close_trace() {
  if @traced is some(trace) { focus.leave_trace(trace) }
  @traced = none
}

pub fn take_complaint() {
  open_complaint(@now, Complaint(@traced?.building else :town_baths, usual_since(@now)))
}

pub fn open_complaint(minute: Int, taken: Complaint) {
  travel(minute, none, taken)
  focus.enter_complaint()
}

pub fn amend_complaint(amended: Complaint) { @complaint = amended }

pub fn close_complaint() {
  if @complaint is not none { focus.leave_complaint() }
  @complaint = none
}

pub fn set_speed(chosen: Speed) { @speed = chosen }

task play {
  run while @is_playing

  var last_frame = await Window.next_frame(), minutes_owed = 0.0
  loop {
    frame = await Window.next_frame()

    // A hidden tab gets no frames, and shouldn't leap ahead when it's shown again.
    seconds = min(frame - last_frame, 250.0) / 1000.0
    last_frame = frame
    minutes_owed += seconds * F64(@speed.minutes_a_second)
    while minutes_owed >= 1.0 {
      minutes_owed -= 1.0
      set_clock(clock.within_day(@now + 1))
    }

    if @is_over { pause() }
  }
}

// The address names the moment that's paused, so that it can be reloaded or sent to someone.
task write_address {
  run while not @is_playing
  restart on @now, @traced, @complaint

  // Browsers limit how often an address may change, so wait for a scrub to settle.
  await sleep(200ms)
  router.replace(address.of(@now, @traced, @complaint))
}

task show_linked_panel {
  if @traced is not none or @complaint is not none { focus.scroll_to_linked_panel() }
}

task follow_history {
  // Two steps of the history can have the same address.
  restart on router.url, router.arrival

  if router.arrival == :back_forward {
    go_to(address.read_minute())
    @traced = address.read_trace(@played)
    @complaint = address.read_complaint(@now)

    // This changes `arrival`, so the next Back or Forward is noticed too.
    router.replace(address.of(@now, @traced, @complaint))
  }
}
