// Small logs for the tests, with round numbers that can be worked by hand. Whole days, for
// the page to replay, are in days.tests.
import ./clock
import ./log { Entry, Flow, Log }

// A stretch of minutes in which the plant sends out water at 80 degrees.
pub fn steady(minutes: Int, flow: Flow = 5_000) -> List<Entry> {
  List.filled(minutes, Entry { flow, supply: 800 })
}

// A log that has a steady evening, and then these entries from midnight on.
pub fn from_midnight(entries: List<Entry>) -> Log { Log(steady(clock.midnight) + entries) }

// A stretch in which the boiler is out, and the water leaves at 50 degrees.
pub fn tripped(minutes: Int) -> List<Entry> {
  List.filled(minutes, Entry { flow: 5_000, supply: 500, boiler: :tripped })
}

// One steady minute in which only the Library reports. Its water takes 18 minutes to come, so it
// should be at 79.4 degrees, or at 49.6 if it left in a trip.
pub fn library_reads(temperature: Int) -> List<Entry> {
  var entry = Entry { flow: 5_000, supply: 800 }
  entry.readings[:library] = temperature
  [entry]
}
