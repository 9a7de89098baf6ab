// Small logs for the tests, with round numbers that can be worked by hand.
import ./clock
import ./log { Entry, Flow, Log }

// A stretch of minutes in which the plant sends out water at 80 degrees.
pub fn steady(minutes: Int, flow: Flow = 5_000) -> List<Entry> {
  List.filled(minutes, Entry { flow, supply: 800 })
}

// A log that has a steady evening, and then these entries from midnight on.
pub fn from_midnight(entries: List<Entry>) -> Log { Log(steady(clock.midnight) + entries) }
