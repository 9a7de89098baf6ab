// The time that a building complains of, cut into spells in which its line said the same thing.
import ./board { Board }
import ./clock { DayMinute }
import ./log { Log }
import ./meters { Meter, Reading }
import ./network { Building }
import ./water

pub type Status =
  | as_expected
  | cool_from_trip
  | van_called_for
  | reads_high
  | silent
  | silent_in_trip

pub fn Status.is_silent(self) -> Bool { self is :silent | :silent_in_trip }

pub table status_of(meter: Meter, left_in_trip: Bool) -> Status {
  :reporting(_, :as_expected)                 | _     => :as_expected
  :reporting(_, :cooled_by_trip)              | _     => :cool_from_trip
  :reporting(_, :cold_by_itself | :call_held) | _     => :van_called_for
  :reporting(_, :too_warm)                    | _     => :reads_high
  :silent(_)                                  | false => :silent
  :silent(_)                                  | true  => :silent_in_trip
}

// `end` is the first minute after the spell, which for the latest hasn't been played.
pub data Spell { key start: DayMinute, end: Int, status: Status, coldest: Reading? }

// A minute's status, going by the log itself.
pub spec fn status_at(log: Log, building: Building, minute: DayMinute) -> Status {
  opaque

  require minute <= log.now()

  in_trip = water.is_trip_water(log, building.distance, minute)
  measured = log.entries[minute].readings.get(building)
    else return if in_trip { :silent_in_trip } else { :silent }

  if meters.is_called_for(log, building, minute) { return :van_called_for }
  if measured > water.should_be(log, building.distance, minute) + 30 { return :reads_high }
  if in_trip { :cool_from_trip } else { :as_expected }
}

// Each of its minutes had its status, and unless it's silent, it has the first of its coldest
// readings.
pub spec fn is_true(log: Log, building: Building, spell: Spell) -> Bool {
  spell.start < spell.end <= log.end()
    and (every minute in spell.start..spell.end {
      status_at(log, building, minute) == spell.status
    })
    and (spell.coldest is none) == spell.status.is_silent()
    and if spell.coldest is some(coldest) {
      spell.start <= coldest.minute < spell.end
        and log.entries[coldest.minute].readings.get(building) == coldest.temperature
        and every minute in spell.start..spell.end {
          log.entries[minute].readings.get(building) is some(other)
            and coldest.temperature <= other
            and (minute >= coldest.minute or coldest.temperature < other)
        }
    }
}

// Each spell starts where the one before it ends, and has another status.
spec fn follow_on(found: [Spell]) -> Bool {
  every i in 1..found.size {
    found[i].start == found[i - 1].end and found[i].status != found[i - 1].status
  }
}

// They run from `since` through the log's latest minute, and leave no minute out.
pub spec fn are_all_spells(log: Log, building: Building, since: DayMinute, found: [Spell]) -> Bool {
  found.first()?.start == since
    and found.last()?.end == log.end()
    and follow_on(found)
    and (every spell in found { since <= spell.start and is_true(log, building, spell) })
    and every minute in since..=log.now() {
      any spell in found { spell.start <= minute < spell.end }
    }
}

// The spells from `since` through the log's latest minute, earliest first.
pub fn find(log: Log, building: Building, since: DayMinute) -> List<Spell> {
  require since <= log.now()
  claim are_all_spells(log, building, since, result)

  // No minute is in two of them.
  claim every later in 0..result.size {
    every earlier in 0..later { result[earlier].end <= result[later].start }
  }

  var found = List<Spell>()
  var meter = meters.meter(log, building, since)
  var spell = one_minute(log, building, since, meter)
  for minute in since + 1..=log.now() {
    invariant meter.needs_van() == meters.is_called_for(log, building, minute - 1)
    invariant spell.end == minute and since <= spell.start and is_true(log, building, spell)
    invariant every done in found {
      since <= done.start and done.end <= spell.start and is_true(log, building, done)
    }

    invariant (found.first() else spell).start == since and follow_on(found)
    invariant if found.last() is some(last) {
      last.end == spell.start and last.status != spell.status
    }

    meter = meter.next(log, building, minute)
    next = one_minute(log, building, minute, meter)
    if next.status == spell.status {
      spell = Spell { ..spell, end: next.end, coldest: colder(spell.coldest, next.coldest) }
    } else {
      found.push(spell)
      spell = next
    }
  }

  found + [spell]
}

fn one_minute(log: Log, building: Building, minute: DayMinute, meter: Meter) -> Spell {
  require minute <= log.now()
  proved require meters.is_fair(log, building, minute, meter)
  claim result.start == minute and result.end == minute + 1 and is_true(log, building, result)

  left_in_trip = water.journey(log, building.distance, minute).left_in_trip()
  coldest = if meter.is_silent() { none } else { meter.latest() }
  Spell { start: minute, end: minute + 1, status: status_of(meter, left_in_trip), coldest }
}

// A tie goes to the earlier reading.
fn colder(earlier: Reading?, later: Reading?) -> Reading? {
  if (try later).temperature < (try earlier).temperature { later } else { earlier }
}

// A minute's status is what the building's line said when the clock stood there, whatever has been
// played since.
pub proof fn spells_agree_with_the_line(log: Log, building: Building, minute: DayMinute) {
  require minute <= log.now()

  spec line = Board(log.until(minute)).line(building)
  claim status_at(log, building, minute) == status_of(line.meter, line.arrival is some(:here(_)))

  meters.hindsight_changes_no_call(log, building, minute, minute)
  water.hindsight_changes_no_journey(log, building.distance, minute, minute)
  prove line.building == building
  prove line.meter == meters.meter(log.until(minute), building, minute)
  prove meters.is_fair(log.until(minute), building, minute, line.meter)
  prove status_at(log, building, minute) == status_at(log.until(minute), building, minute)
  prove (line.arrival is some(:here(_))) == water.is_trip_water(log, building.distance, minute)
}
