// Helpers for the tests of a complaint's wording, which work it out with no page.
import ./answer { Answer }
import ./clock { DayMinute }
import ./log { Entry, Log }
import ./network { Building }
import ./samples { from_midnight }
import ./tally { Tally }

pub data Told { answer: Text, total: Text }

pub fn told(day: Log, building: Building, since: DayMinute, now: DayMinute) -> Told {
  found = Answer(day.until(now), building, since)
  Told { answer: found.text(), total: Tally(found.spells).text() }
}

// These entries start at midnight, and the Library complains in the last of them.
pub fn library_is_told(entries: List<Entry>, since: DayMinute) -> Told {
  log = from_midnight(entries)
  told(log, :library, since, log.now())
}
