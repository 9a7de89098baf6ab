// Where the replay has got to. The whole day is private to this module, so the views can only see
// the part of it that has been played.
import router
import ./board { Board }
import ./clock { DayMinute }
import ./complaint { Complaint, usual_since }
import ./log { Entry, Log }
import ./network { Building }

// The page opens with the morning's trip on its way, and the rush still to come.
const opening_minute = clock.at(5, 30)

pub table Speed | minutes_a_second: Int {
  slow          | 1
  usual         | 5
  fast          | 20
}

// Where the day comes from. It's a port because markup can't call one, and so that a test can
// replay another day.
pub port Day {
  entries() -> List<Entry>
}

// A trace is of a line's latest reading, unless it has the minute of a spell's coldest one.
pub data Traced { building: Building, coldest: DayMinute? = none }

var whole_day = Log(Day.entries())

pub var now: DayMinute = minute_in_address()
pub var is_playing = false
pub var speed = Speed.usual
pub var traced: Traced? = trace_in_address()

// It stays open behind a trace, and comes back when that's closed.
pub var complaint: Complaint? = complaint_in_address()

pub live played = @whole_day.until(@now)
pub live arrivals = Board(@played)
pub live is_over = @now == clock.last_minute

// Plays or pauses. At the end of the day, it starts again from midnight.
pub fn toggle() {
  if @is_over { set_clock(clock.midnight) }
  @is_playing = not @is_playing
}

pub fn pause() { @is_playing = false }

// Moving the clock by hand pauses it, so that the chosen minute stays to be read.
pub fn go_to(minute: Int) {
  pause()
  set_clock(clock.within_day(minute))
}

// Moving the clock closes a spell's trace, so that's never of a minute that hasn't been played.
fn set_clock(minute: DayMinute) {
  if minute != @now and @traced?.coldest is not none { @traced = none }
  @now = minute
}

pub fn step(minutes: Int) { go_to(@now + minutes) }

// Going back in time wipes later events off the page, so the browser's Back button is the way to
// return to them.
fn travel(minute: Int, trace: Traced?, taken: Complaint?) {
  if minute != @now {
    router.replace(address(@now, @traced, @complaint))
    router.step(address(clock.within_day(minute), trace, taken))
  }

  go_to(minute)
  @traced = trace
  @complaint = taken
}

// Goes to a minute, and traces that building's reading there, or else none.
pub fn jump(minute: Int, building: Building?) {
  travel(minute, building.map(it => Traced { building: it }), @complaint)
  if building is not none { show_trace() }
}

pub fn trace_spell(building: Building, coldest: DayMinute) {
  pause()
  @traced = Traced { building, coldest }
  show_trace()
}

fn show_trace() {
  Window.scroll_into_view("trace")
  Window.focus("trace-heading")
}

pub fn toggle_trace(building: Building) {
  if @traced?.building == building { close_trace() } else { jump(@now, building) }
}

// With no trace open, this starts from the top of the board.
pub fn move_trace(lines: Int) {
  position = if @traced is some(trace) { Int(trace.building) + lines } else { 0 }
  jump(@now, Building.all[position.clamp(0, Building.all.size - 1)])
}

pub fn close_trace() {
  trace = @traced else return
  if trace.coldest is some(minute) {
    Window.focus("spell-{minute}")
  } else {
    Window.focus("trace-{trace.building.name}")
  }

  @traced = none
}

pub fn take_complaint() {
  open_complaint(@now, Complaint(@traced?.building else :town_baths, usual_since(@now)))
}

pub fn open_complaint(minute: Int, taken: Complaint) {
  travel(minute, none, taken)
  Window.scroll_into_view("complaint")
  Window.focus("complaint-heading")
}

pub fn amend_complaint(amended: Complaint) { @complaint = amended }

pub fn close_complaint() {
  if @complaint is not none { Window.focus("take-complaint") }
  @complaint = none
}

pub fn set_speed(chosen: Speed) { @speed = chosen }

task play {
  run while @is_playing

  var last_frame = await Window.next_frame(), minutes_owed = 0.0
  loop {
    frame = await Window.next_frame()

    // A hidden tab gets no frames, and shouldn't leap ahead when it's shown again.
    seconds = min(frame - last_frame, 250.0) / 1000.0
    last_frame = frame
    minutes_owed += seconds * F64(@speed.minutes_a_second)
    while minutes_owed >= 1.0 {
      minutes_owed -= 1.0
      set_clock(clock.within_day(@now + 1))
    }

    if @is_over { pause() }
  }
}

// The address names the moment that's paused, so that it can be reloaded or sent to someone.
task write_address {
  run while not @is_playing
  restart on @now, @traced, @complaint

  // Browsers limit how often an address may change, so wait for a scrub to settle.
  await sleep(200ms)
  router.replace(address(@now, @traced, @complaint))
}

// A link's panel may be below the board. Going only as far as its story leaves a wide window alone.
task show_linked_panel {
  if @traced is not none or @complaint is not none { Window.scroll_into_view("story") }
}

task follow_history {
  // Two steps of the history can have the same address.
  restart on router.url, router.arrival

  if router.arrival == :back_forward {
    go_to(minute_in_address())
    @traced = trace_in_address()
    @complaint = complaint_in_address()

    // This changes `arrival`, so the next Back or Forward is noticed too.
    router.replace(address(@now, @traced, @complaint))
  }
}

fn address(minute: Int, trace: Traced?, taken: Complaint?) -> Href {
  var query = "?at={clock.text(minute)}"
  if taken is some(shown) {
    // Anything may have been typed. Only a colon is left unescaped, so that a time can be read.
    since = shown.since.percent_encode().replace("%3A", ":")
    query += "&complaint={shown.building.name}&since={since}"
  }

  if trace is some(shown) { query += "&trace={shown.building.name}" }
  if trace?.coldest is some(coldest) { query += "&reading={clock.text(coldest)}" }
  safe_href(query) else panic("a query is always a safe link")
}

fn minute_in_address() -> DayMinute { clock.parse(router.query("at") else "") else opening_minute }

fn complaint_in_address() -> Complaint? {
  building = try Building.from_name(try router.query("complaint"))
  Complaint { building, since: router.query("since") else clock.text(usual_since(@now)) }
}

fn trace_in_address() -> Traced? {
  building = try Building.from_name(try router.query("trace"))
  Traced { building, coldest: reading_in_address(building) }
}

// An address can name any minute, but only a reading that has been played can be traced.
fn reading_in_address(building: Building) -> DayMinute? {
  minute = try clock.parse(try router.query("reading"))
  if minute <= @now and @whole_day.entries[minute].readings.has(building) { minute } else { none }
}
