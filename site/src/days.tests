// Every day that's made up for a test to replay. Most are the invented one, changed a little.
import ./clock { DayMinute, at }
import ./log { Entry, PhoneCall }
import ./network { Building }
import ./replay { Day }
import ./samples { from_midnight, library_reads, steady, tripped }
import ./winter_day { invented_day }

// Stands in for the invented day. Each page that a test opens gets the next of these.
pub data Days { waiting: List<List<Entry>> }

pub Days is Day {
  fn entries(edit self) -> List<Entry> { @waiting.remove(0) }
}

// The evening's trip is at the Library from 20:36 through 20:52.
fn stuck_library() -> List<Entry> {
  var entries = invented_day()
  for minute in at(20, 0)..=at(20, 45) { entries[minute].readings[:library] = 500 }
  entries
}

pub fn stuck_library_rings() -> Days {
  var entries = stuck_library()
  entries[at(20, 45)].phone_call = PhoneCall { from: :library, words: "It’s cold." }
  Days { waiting: [entries] }
}

pub fn stuck_library_reads_high_first() -> Days {
  var entries = stuck_library()
  entries[at(19, 50)].readings[:library] = 1_200
  Days { waiting: [entries] }
}

pub fn stuck_library_misses_a_minute() -> Days {
  var entries = stuck_library()
  _ = entries[at(20, 47)].readings.swap_remove(:library)
  Days { waiting: [entries] }
}

// The evening's trip gets there a minute later.
pub fn one_short_reading() -> Days {
  var entries = invented_day()
  entries[at(20, 35)].readings[:library] = 700
  Days { waiting: [entries] }
}

// The Library should be at 81.9°.
pub fn library_at_noon(temperature: Int) -> List<Entry> {
  var entries = invented_day()
  entries[at(12, 0)].readings[:library] = temperature
  entries
}

// Ropewalk reads 80.0° in this minute of the evening before, and then nothing until 01:00.
pub fn ropewalk_last_heard(last: Int) -> Days {
  var entries = invented_day()
  entries[last].readings[:ropewalk] = 800
  for minute in at(0, 0)..at(1, 0) { _ = entries[minute].readings.swap_remove(:ropewalk) }
  Days { waiting: [entries] }
}

// The boiler stays steady, but sends out 40.0°, and the Library reads just what that should give.
pub fn plant_runs_cold() -> Days {
  var entries = invented_day()
  for minute in at(11, 0)..=at(13, 0) { entries[minute].supply = 400 }
  for minute in at(12, 0)..=at(13, 0) { entries[minute].readings[:library] = 398 }
  Days { waiting: [entries] }
}

// Every building is short at midnight, in a trip that never ends, and one calls in every minute.
pub fn endless_trip() -> Days {
  var entries = invented_day()
  for edit entry in entries {
    entry.boiler = :tripped
    entry.phone_call = PhoneCall { from: :library, words: "Well?" }
  }

  for building in Building.all { entries[clock.midnight].readings[building] = 300 }
  Days { waiting: [entries] }
}

// The boiler never trips, and the Library's meter goes from sound to short to silent, round and
// round.
pub fn flickering_library() -> Days {
  var entries = invented_day()
  for edit entry in entries { entry.boiler = :steady }
  for minute in clock.midnight..=clock.last_minute by 3 {
    entries[minute + 1].readings[:library] = 300
    _ = entries[minute + 2].readings.swap_remove(:library)
  }

  Days { waiting: [entries] }
}

// The invented day up to this minute, after which everything in it is different.
pub fn with_another_future(now: DayMinute) -> List<Entry> {
  var entries = invented_day()
  for edit entry in entries[now + 1..] {
    entry.flow += 3_000
    entry.supply -= 150
    entry.outdoors += 100
    entry.boiler = if entry.boiler == :steady { :tripped } else { :steady }
    entry.phone_call = PhoneCall { from: :library, words: "This hasn’t happened yet." }
    for building in Building.all {
      if entry.readings.swap_remove(building) is none { entry.readings[building] = 300 }
    }
  }

  entries
}

// In the seven minutes from 00:14, the Library's meter hasn't yet been heard from, is as expected,
// is too warm, is cold by itself, has that call held by the trip, is silent, and is cooled by the
// trip. It rings in each of them, about just that minute.
pub fn every_state() -> Days {
  var states =
    steady(1) + [794, 830, 700, 496].flat_map(library_reads) + steady(1) + library_reads(496)
  for i in 0..states.size {
    states[i].phone_call = PhoneCall { from: :library, words: "Well?", cold_since: at(0, 14 + i) }
  }

  start = tripped(5) + steady(9) + states
  rest = steady(clock.last_minute + 1 - clock.midnight - start.size)
  Days { waiting: [from_midnight(start + rest).entries] }
}
