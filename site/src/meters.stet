// What a building's meter says, and what can fairly be made of it.
import ./clock { DayMinute }
import ./log { Log, Tenths }
import ./network { Building }
import ./water { Journey }

// A reading within three degrees of what's expected is put down to the meter and the model.
pub const tolerance = 30

// `call_held` is for a reading that isn't short, but can't end a call for the van, since a building
// that's stuck cold may be as warm as a trip's water.
pub type Verdict = as_expected | cooled_by_trip | cold_by_itself | call_held | too_warm

// A silent meter's last reading may be from the evening before.
pub data Reading { minute: Int, temperature: Tenths }

// Only a meter that's reporting has room for a verdict.
pub type Meter = reporting(reading: Reading, verdict: Verdict) | silent(last: Reading?)

// Whether the meter sent a reading in this minute that was over three degrees below what it should
// have been.
pub spec fn reads_short(log: Log, building: Building, minute: DayMinute) -> Bool {
  require minute <= log.now()

  log.entries[minute].readings.get(building) is some(measured)
    and measured < water.should_be(log, building.distance, minute) - 30
}

pub spec fn reads_a_trip(log: Log, building: Building, minute: DayMinute) -> Bool {
  require minute <= log.now()

  log.entries[minute].readings.has(building) and water.is_trip_water(log, building.distance, minute)
}

// Whether it sent one that was within three degrees of that, either way.
pub spec fn reads_as_it_should(log: Log, building: Building, minute: DayMinute) -> Bool {
  require minute <= log.now()

  log.entries[minute].readings.get(building) is some(measured)
    and -30 <= measured - water.should_be(log, building.distance, minute) <= 30
}

// A short reading calls for the van, and the call lasts while the meter reads a trip's water.
pub spec fn is_called_for(log: Log, building: Building, minute: Int) -> Bool {
  if minute < clock.midnight or minute > log.now() { return false }
  reads_short(log, building, minute)
    or (reads_a_trip(log, building, minute) and is_called_for(log, building, minute - 1))
}

// Nothing was amiss: the meter read steady water as it should, and the van wasn't wanted.
pub spec fn is_sound_minute(log: Log, building: Building, minute: DayMinute) -> Bool {
  require minute <= log.now()

  reads_as_it_should(log, building, minute)
    and not water.is_trip_water(log, building.distance, minute)
    and not is_called_for(log, building, minute)
}

// It has this minute's reading, if one was sent, and the verdict that the log bears out.
pub spec fn is_fair(log: Log, building: Building, minute: DayMinute, meter: Meter) -> Bool {
  require minute <= log.now()

  sent = log.entries[minute].readings.get(building)
  :reporting(reading, verdict) = meter else return sent is none
  reading.minute == minute
    and sent == reading.temperature
    and if reads_short(log, building, minute) {
      verdict == :cold_by_itself
    } else if is_called_for(log, building, minute) {
      verdict == :call_held
    } else if reading.temperature > water.should_be(log, building.distance, minute) + 30 {
      verdict == :too_warm
    } else if reads_a_trip(log, building, minute) {
      verdict == :cooled_by_trip
    } else {
      verdict == :as_expected
    }
}

// A building's meter as it stood in this minute.
pub fn meter(log: Log, building: Building, minute: DayMinute) -> Meter {
  require minute <= log.now()
  claim is_fair(log, building, minute, result)
  claim if result is :silent(last) { last == last_reading(log, building, minute) }

  temperature = log.entries[minute].readings.get(building)
    else return :silent(last_reading(log, building, minute))

  reading = Reading { minute, temperature }
  was_called_for = grounds_for_van(log, building, minute - 1) is not none
  :reporting(reading, judge(log, building, reading, was_called_for))
}

// The same meter a minute later. This spares a walk through the day from looking back at each step.
pub fn Meter.next(self, log: Log, building: Building, minute: DayMinute) -> Meter {
  require minute <= log.now()
  proved require @needs_van() == is_called_for(log, building, minute - 1)
  claim result.needs_van() == is_called_for(log, building, minute)
  claim result.is_silent() == not log.entries[minute].readings.has(building)
  claim is_fair(log, building, minute, result)

  temperature = log.entries[minute].readings.get(building) else return :silent(@latest())
  reading = Reading { minute, temperature }
  :reporting(reading, judge(log, building, reading, @needs_van()))
}

// What's expected already allows for a trip, so a trip isn't taken for a fault. While its water is
// there, a new fault shows only if it makes the building colder still.
fn judge(log: Log, building: Building, reading: Reading, was_called_for: Bool) -> Verdict {
  journey = water.journey(log, building.distance, reading.minute)
  if is_short(reading.temperature, journey) { return :cold_by_itself }
  if was_called_for and journey.left_in_trip() { return :call_held }
  if reading.temperature - journey.expected > tolerance { return :too_warm }
  if journey.left_in_trip() { :cooled_by_trip } else { :as_expected }
}

fn is_short(temperature: Tenths, journey: Journey) -> Bool {
  journey.expected - temperature > tolerance
}

// The minute of the latest short reading, if the call for the van that it made still stood at
// `until`. Readings of a trip's water hold a call, so this looks back past those and no others.
fn grounds_for_van(log: Log, building: Building, until: Int) -> DayMinute? {
  require until <= log.now()
  claim (result is not none) == is_called_for(log, building, until)
  claim if result is some(short) {
    short <= until and every minute in short..=until { is_called_for(log, building, minute) }
  }

  for minute in reverse clock.midnight..until + 1 {
    invariant every held in minute - 1..=until {
      is_called_for(log, building, held) == is_called_for(log, building, minute - 1)
    }

    temperature = try log.entries[minute].readings.get(building)
    journey = water.journey(log, building.distance, minute)
    if is_short(temperature, journey) { return minute }
    if not journey.left_in_trip() { return none }
  }

  none
}

// The first minute of the call for the van that stood in this minute.
pub fn van_call_began(log: Log, building: Building, stood: DayMinute) -> DayMinute {
  require stood <= log.now()
  proved require is_called_for(log, building, stood)
  claim result <= stood and not is_called_for(log, building, result - 1)
  claim every minute in result..=stood { is_called_for(log, building, minute) }

  var began = stood
  while grounds_for_van(log, building, began - 1) is some(earlier) { began = earlier }
  began
}

// The latest reading on record, up to and including this minute.
fn last_reading(log: Log, building: Building, until: DayMinute) -> Reading? {
  require until <= log.now()
  spec silent_from = if result is some(last) { last.minute + 1 } else { 0 }
  claim every minute in silent_from..=until { not log.entries[minute].readings.has(building) }
  claim if result is some(last) {
    last.minute <= until and log.entries[last.minute].readings.get(building) == last.temperature
  }

  for minute in reverse 0..=until {
    if log.entries[minute].readings.get(building) is some(temperature) {
      return Reading { minute, temperature }
    }
  }

  none
}

pub fn Meter.needs_van(self) -> Bool { self is :reporting(_, :cold_by_itself | :call_held) }

pub fn Meter.is_silent(self) -> Bool { self is :silent(_) }

pub fn Meter.latest(self) -> Reading? {
  match self {
    :reporting(reading, _) => reading
    :silent(last) => last
  }
}

// How far a reading was below what it should have been in its own minute.
pub data Shortfall { minute: DayMinute, amount: Tenths }

// What a silent meter's last reading lacked, if it's today's and was short. This is history, and
// has no bearing on the van.
pub fn Meter.last_shortfall(self, log: Log, building: Building) -> Shortfall? {
  require if self is :silent(some(last)) { last.minute <= log.now() }
  claim match self {
    :silent(some(last)) if last.minute >= clock.midnight => {
      lack = water.should_be(log, building.distance, last.minute) - last.temperature
      (result is not none) == (lack > 30)
        and if result is some(found) { found.minute == last.minute and found.amount == lack }
    }
    else => result is none
  }

  :silent(some(last)) = self else return none
  minute = try DayMinute.of(last.minute)
  amount = water.journey(log, building.distance, minute).expected - last.temperature
  if amount > tolerance { Shortfall { minute, amount } } else { none }
}

// A meter that's over three degrees out, either way, is never passed as healthy.
pub proof fn only_a_close_reading_is_passed(log: Log, building: Building, minute: DayMinute) {
  require minute <= log.now()
  require meter(log, building, minute) is :reporting(_, :as_expected | :cooled_by_trip)
  claim reads_as_it_should(log, building, minute)
}

// The boiler is never blamed for water that left while it was steady, and a trip's water is never
// called as expected.
pub proof fn a_trip_gets_only_its_own_blame(log: Log, building: Building, minute: DayMinute) {
  require minute <= log.now()

  spec in_trip = water.is_trip_water(log, building.distance, minute)
  claim if meter(log, building, minute) is :reporting(_, :cooled_by_trip) { in_trip }
  claim if meter(log, building, minute) is :reporting(_, :as_expected) { not in_trip }
}

// The van is never turned back on the word of a trip's water, whatever the meter makes of it.
pub proof fn a_trip_never_ends_a_call(log: Log, building: Building, minute: DayMinute) {
  require clock.midnight < minute <= log.now() and meter(log, building, minute - 1).needs_van()
  require log.entries[minute].readings.has(building)
  require water.is_trip_water(log, building.distance, minute)
  claim meter(log, building, minute).needs_van()
}

// Nor does it ever set out without a fresh reading that's over three degrees short.
pub proof fn only_a_short_reading_begins_a_call(log: Log, building: Building, minute: DayMinute) {
  require minute <= log.now() and meter(log, building, minute).needs_van()
  require minute == clock.midnight or not meter(log, building, minute - 1).needs_van()
  claim log.entries[minute].readings.get(building) is some(measured)
    and measured < water.should_be(log, building.distance, minute) - 30
}

// However cold the plant runs, no call begins for a building that's as warm as its water was when
// it left. This leaves out only a plant that's colder than the ground, which is at 5 degrees.
pub proof fn no_van_for_the_plants_fault(log: Log, building: Building, measured: Tenths) {
  require log.latest().readings.get(building) == measured
  require measured >= water.journey(log, building.distance, log.now()).left_at >= 50
  claim if meter(log, building, log.now()).needs_van() {
    reads_a_trip(log, building, log.now()) and is_called_for(log, building, log.now() - 1)
  }
}

// Looking back at a minute finds the call that stood at the time.
pub proof fn hindsight_changes_no_call(log: Log, building: Building, minute: Int, cut: DayMinute) {
  require minute <= cut <= log.now()
  claim is_called_for(log.until(cut), building, minute) == is_called_for(log, building, minute)

  if minute >= clock.midnight { hindsight_changes_no_call(log, building, minute - 1, cut) }
}
