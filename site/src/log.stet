// The control room's log, with an entry for each minute. All that the page shows is worked out from
// a log that ends at the minute on the clock, so nothing later can find its way onto the screen.
import ./clock { DayMinute }
import ./network { Building }

// Liters a minute. The pumps never run slower than this, which is enough to push the evening's
// water to the far end by midnight.
const least_flow = 2_000

pub type Flow = Int where it >= least_flow

// Temperatures are whole tenths of a degree Celsius, so what's judged is just what's shown.
pub type Tenths = Int

pub type Boiler = steady | tripped | recovering

// A tenant ringing the control room. `cold_since` is none unless they name a time.
pub data PhoneCall { from: Building, words: Text, cold_since: DayMinute? = none }

pub data Entry {
  flow: Flow,
  supply: Tenths,
  outdoors: Tenths = 0,
  boiler: Boiler = :steady,
  // A meter that sent nothing in this minute is left out.
  readings: Map<Building, Tenths> = Map(),
  phone_call: PhoneCall? = none,
}

// `pumped` is a running total: the liters that had left the plant when each minute began.
pub type Log { pub readonly entries: List<Entry>, pub readonly pumped: List<Int> }
  claim clock.midnight < @entries.size <= clock.last_minute + 1
  claim @pumped.size == @entries.size and @pumped[0] == 0
  claim every i in 1..@pumped.size { @pumped[i] == @pumped[i - 1] + @entries[i - 1].flow }
  claim every later in 0..@pumped.size {
    every earlier in 0..later {
      @pumped[later] - @pumped[earlier] >= (later - earlier) * least_flow
    }
  }

pub fn Log.new(take entries: List<Entry>) -> Log {
  require clock.midnight < entries.size <= clock.last_minute + 1
  claim identical(result.entries, entries)

  var pumped: List<Int> = [0]
  for minute in 1..entries.size { pumped.push(pumped[minute - 1] + entries[minute - 1].flow) }

  Log { entries, pumped }
}

// The minute of the latest entry.
pub fn Log.now(self) -> DayMinute { @entries.size - 1 }

// The first minute that hasn't been played. A trip, a call for the van or a spell that's still
// going on runs up to this.
pub fn Log.end(self) -> Int {
  claim result == @now() + 1

  @entries.size
}

pub fn Log.latest(self) -> read Entry { @entries[@now()] }

// The log as it stood at an earlier minute.
pub fn Log.until(self, minute: DayMinute) -> Log {
  require minute <= @now()
  claim result.now() == minute
  claim every i in 0..=minute { identical(result.entries[i], @entries[i]) }

  Log { entries: @entries[..=minute], pumped: @pumped[..=minute] }
}

// The same, without making a copy.
pub fn Log.rewind(edit self, minute: DayMinute) {
  require minute <= @now()
  claim identical(self, (old self).until(minute))

  @entries.truncate(minute + 1)
  @pumped.truncate(minute + 1)
}

// Going on to a later minute and then coming back leaves no mark.
pub proof fn detours_leave_no_mark(day: Log, later: DayMinute, minute: DayMinute) {
  require minute <= later <= day.now()
  claim identical(day.until(later).until(minute), day.until(minute))
}

// Two days that have been the same so far can't be told apart, however they go on.
pub proof fn the_future_is_hidden(day: Log, other: Log, minute: DayMinute) {
  require minute <= day.now() and minute <= other.now()
  require every i in 0..=minute { identical(day.entries[i], other.entries[i]) }
  claim identical(day.until(minute), other.until(minute))

  totals_agree(day, other, minute)
}

proof fn totals_agree(day: Log, other: Log, minute: Int) {
  require 0 <= minute <= day.now() and minute <= other.now()
  require every i in 0..=minute { day.entries[i].flow == other.entries[i].flow }
  claim every i in 0..=minute { day.pumped[i] == other.pumped[i] }

  if minute > 0 { totals_agree(day, other, minute - 1) }
}
