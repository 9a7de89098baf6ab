// The time that a building complains of, cut into spells in which its line said the same thing.
import ./clock { DayMinute }
import ./log { Log }
import ./meters { Meter, Reading }
import ./network { Building }
import ./water

pub table Status | label: Str {
  as_expected    | "As expected"
  cool_from_trip | "Cool from trip"
  van_called_for | "Van called for"
  reads_high     | "Reads high"
  silent         | "Silent"
  silent_in_trip | "Silent, in a trip’s water"
}

pub fn Status.is_silent(self) -> Bool { self is :silent | :silent_in_trip }

pub table status(meter: Meter, left_in_trip: Bool) -> Status {
  :reporting(_, :as_expected)                 | _     => :as_expected
  :reporting(_, :cooled_by_trip)              | _     => :cool_from_trip
  :reporting(_, :cold_by_itself | :call_held) | _     => :van_called_for
  :reporting(_, :too_warm)                    | _     => :reads_high
  :silent(_)                                  | false => :silent
  :silent(_)                                  | true  => :silent_in_trip
}

// `end` is the first minute after the spell, which for the latest hasn't been played.
pub data Spell { key start: DayMinute, end: Int, status: Status, coldest: Reading? }

// The spells from `since` through the log's latest minute, earliest first.
pub fn find(log: Log, building: Building, since: DayMinute) -> List<Spell> {
  require since <= log.now()

  var found = List<Spell>()
  var meter = meters.meter(log, building, since)
  var spell = one_minute(log, building, since, meter)
  for minute in since + 1..=log.now() {
    meter = meter.next(log, building, minute)
    next = one_minute(log, building, minute, meter)
    if next.status == spell.status {
      spell = Spell { ..spell, end: next.end, coldest: colder(spell.coldest, next.coldest) }
    } else {
      found.push(spell)
      spell = next
    }
  }

  found + [spell]
}

fn one_minute(log: Log, building: Building, minute: DayMinute, meter: Meter) -> Spell {
  left_in_trip = log.entries[water.departure(log, building.distance, minute)].boiler != :steady
  coldest = if meter.is_silent() { none } else { meter.latest() }
  Spell { start: minute, end: minute + 1, status: status(meter, left_in_trip), coldest }
}

// A tie goes to the earlier reading.
fn colder(earlier: Reading?, later: Reading?) -> Reading? {
  if (try later).temperature < (try earlier).temperature { later } else { earlier }
}
