// What has happened so far, as the control room would have written it down at the time.
import ./clock { DayMinute }
import ./log { Log }
import ./meters { Meter }
import ./network { Building }
import ./trips
import ./water

pub type Happening =
  | tripped
  | steadied(minutes: Int)
  | ran_cold(Building)
  | warmed(Building)
  | fell_silent(Building)
  | reported_again(Building)
  | called(from: Building, words: Text, answer: Text)

pub data Note { minute: Int, happening: Happening }

// The latest comes first.
pub fn notes(log: Log) -> List<Note> {
  var found = trip_notes(log) + call_notes(log)
  for building in Building.all { found += meter_notes(log, building) }
  found.sorted_by(note => note.minute).reversed()
}

fn trip_notes(log: Log) -> List<Note> {
  var found = List<Note>()
  for trip in trips.find(log) {
    found.push(Note { minute: trip.start, happening: :tripped })
    if trip.end is some(end) {
      found.push(Note { minute: end, happening: :steadied(end - trip.start) })
    }
  }

  found
}

fn call_notes(log: Log) -> List<Note> {
  var found = List<Note>()
  for minute in clock.midnight..=log.now() {
    call = log.entries[minute].call else continue
    reply = answer(log, call.from, minute)
    found.push(Note { minute, happening: :called(call.from, call.words, reply) })
  }

  found
}

// What the operator could tell a caller, going by the board in that minute.
fn answer(log: Log, building: Building, minute: DayMinute) -> Text {
  left = clock.text(water.departure(log, building.distance, minute))
  match meters.meter(log, building, minute) {
    :silent(_) => "Their meter was silent, so the board couldn’t say."
    :reporting(_, :cooled_by_trip) => "Their water left at {left}, in the trip. It would pass."
    :reporting(_, :cold_by_itself) => "What left at {left} didn’t explain it. A job for the van."
    :reporting(_, _) => "Their meter showed no lack of heat."
  }
}

fn meter_notes(log: Log, building: Building) -> List<Note> {
  var found = List<Note>()
  var earlier = meters.meter(log, building, clock.midnight)
  for minute in clock.midnight + 1..=log.now() {
    later = meters.meter(log, building, minute)
    if change(building, earlier, later) is some(happening) {
      found.push(Note { minute, happening })
    }

    earlier = later
  }

  found
}

fn change(building: Building, earlier: Meter, later: Meter) -> Happening? {
  // A cold building whose meter drops out must not be written down as mended.
  claim if later.is_silent() { result is none | some(:fell_silent(_)) }

  if later.is_silent() and not earlier.is_silent() { return Happening.fell_silent(building) }
  if later.needs_van() and not earlier.needs_van() { return Happening.ran_cold(building) }
  if later.is_silent() or later.needs_van() { return none }
  if earlier.is_silent() { return Happening.reported_again(building) }
  if earlier.needs_van() { Happening.warmed(building) } else { none }
}

pub fn Happening.building(self) -> Building? {
  match self {
    :tripped | :steadied(_) => none
    :ran_cold(at) | :warmed(at) | :fell_silent(at) | :reported_again(at) | :called(at, _, _) => at
  }
}

pub fn Happening.sentence(self) -> Text {
  match self {
    :tripped => "The boiler tripped."
    :steadied(minutes) => "The boiler was steady again, after {clock.span(minutes)}."
    :ran_cold(building) => "{building.title} read colder than it should."
    :warmed(building) => "{building.title} warmed up again."
    :fell_silent(building) => "The meter at {building.title} fell silent."
    :reported_again(building) => "The meter at {building.title} came back."
    :called(building, words, _) => "{building.title} called: “{words}”"
  }
}
