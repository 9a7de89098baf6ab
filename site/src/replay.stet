// The replay's clock. The whole day is private to this module, so the rest of the page can only see
// the part of it that has been played.
import ./address
import ./board { Board }
import ./clock { DayMinute }
import ./log { Entry, Log }
import ./panels

pub table Speed | minutes_a_second: Int {
  slow          | 1
  usual         | 5
  fast          | 20
}

// Where the day comes from. It's a port because markup can't call one, and so that a test can
// replay another day.
pub port Day {
  entries() -> List<Entry>
}

var whole_day = Log(Day.entries())

pub var now: DayMinute = address.read_minute()
pub var is_playing = false
pub var speed = Speed.usual

pub live played = @whole_day.until(@now)
pub live arrivals = Board(@played)
pub live is_over = @now == clock.last_minute

// Plays or pauses. At the end of the day, it starts again from midnight.
pub fn toggle() {
  if @is_over { move_clock(clock.midnight) }
  @is_playing = not @is_playing
}

pub fn pause() { @is_playing = false }

// Moving the clock by hand pauses it, so that the chosen minute stays to be read.
pub fn pause_at(minute: Int) {
  pause()
  move_clock(clock.within_day(minute))
}

pub fn step(minutes: Int) { pause_at(@now + minutes) }

pub fn set_speed(chosen: Speed) { @speed = chosen }

// Every move of the clock goes through here, and closes the trace of a past reading. So that's
// never of a minute that hasn't been played.
fn move_clock(minute: DayMinute) {
  if minute != @now { panels.close_past_trace() }
  @now = minute
}

task play {
  run while @is_playing

  var last_frame = await Window.next_frame(), minutes_owed = 0.0
  loop {
    frame = await Window.next_frame()

    // A hidden tab gets no frames, and shouldn't leap ahead when it's shown again.
    seconds = min(frame - last_frame, 250.0) / 1000.0
    last_frame = frame
    minutes_owed += seconds * F64(@speed.minutes_a_second)
    while minutes_owed >= 1.0 {
      minutes_owed -= 1.0
      move_clock(clock.within_day(@now + 1))
    }

    if @is_over { pause() }
  }
}
