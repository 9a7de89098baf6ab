// What has happened so far, as the control room would have written it down at the time.
import ./clock { DayMinute }
import ./complaint
import ./log { Log, PhoneCall }
import ./meters { Meter }
import ./network { Building }
import ./trips { Trip }

pub type Happening =
  | tripped
  | steadied(minutes: Int)
  | ran_cold(Building)
  | no_longer_short(Building)
  | fell_silent(Building)
  | already_silent(Building)
  | reported_again(Building)
  | phoned(call: PhoneCall, answer: Text)

pub data Note { minute: Int, happening: Happening }

// How a building stood in a minute, going by the log itself. Only the claims use this. The day
// starts with a clean sheet, so whatever is wrong at midnight is news.
type State = silent | cold | warm

spec fn state(log: Log, building: Building, minute: Int) -> State {
  opaque
  if minute < clock.midnight { return :warm }
  if not log.entries[minute].readings.has(building) { return :silent }
  if meters.is_called_for(log, building, minute) { :cold } else { :warm }
}

spec fn shows(seen: Meter?, real: State) -> Bool {
  meter = seen else return real == :warm
  meter.is_silent() == (real == :silent) and meter.needs_van() == (real == :cold)
}

// What there is to write about a building's meter in this minute.
spec fn news(log: Log, building: Building, minute: Int) -> Happening? {
  opaque
  if minute < clock.midnight or minute > log.now() { return none }
  match (state(log, building, minute - 1), state(log, building, minute)) {
    (_, :silent)
      if minute == clock.midnight and not log.entries[minute - 1].readings.has(building) =>
        Happening.already_silent(building)
    (:cold | :warm, :silent) => Happening.fell_silent(building)
    (:silent | :warm, :cold) => Happening.ran_cold(building)
    (:cold, :warm) => Happening.no_longer_short(building)
    (:silent, :warm) => Happening.reported_again(building)
    else => none
  }
}

spec fn is_true(log: Log, note: Note) -> Bool {
  match note.happening {
    :tripped => 0 <= note.minute <= log.now() and trips.starts_trip(log, note.minute)
    :steadied(minutes) => 0 < minutes <= note.minute
      and trips.is_logged(log, Trip { start: note.minute - minutes, end: note.minute })
    :ran_cold(at)
      | :no_longer_short(at)
      | :fell_silent(at)
      | :already_silent(at)
      | :reported_again(at) => news(log, at, note.minute) == note.happening
    :phoned(call, _) =>
      0 <= note.minute <= log.now() and log.entries[note.minute].phone_call == call
  }
}

spec fn has_all_news(log: Log, building: Building, found: [Note]) -> Bool {
  every minute in 0..=log.now() {
    if news(log, building, minute) is some(happening) { found.has(Note { minute, happening }) }
  }
}

spec fn has_all_trips(log: Log, found: [Note]) -> Bool {
  every minute in 0..=log.now() {
    if trips.starts_trip(log, minute) { found.has(Note { minute, happening: :tripped }) }
  }
}

spec fn has_all_trip_ends(log: Log, found: [Note]) -> Bool {
  every minute in 1..=log.now() {
    if trips.ends_trip(log, minute) {
      any note in found { note.minute == minute and note.happening is :steadied(_) }
    }
  }
}

spec fn has_all_phone_calls(log: Log, found: [Note]) -> Bool {
  every minute in clock.midnight..=log.now() {
    log.entries[minute].phone_call is none
      or any note in found { note.minute == minute and note.happening is :phoned(_, _) }
  }
}

// The latest comes first.
pub fn notes(log: Log) -> List<Note> {
  claim every note in result { is_true(log, note) }
  claim every building in Building.all { has_all_news(log, building, result) }
  claim has_all_trips(log, result)
    and has_all_trip_ends(log, result)
    and has_all_phone_calls(log, result)
  claim every i in 1..result.size { result[i - 1].minute >= result[i].minute }

  var found = trip_notes(log) + phone_call_notes(log)
  for done, building in Building.all {
    invariant every note in found { is_true(log, note) }
    invariant has_all_trips(log, found) and has_all_phone_calls(log, found)
    invariant has_all_trip_ends(log, found)
    invariant every other in Building.all[..done] { has_all_news(log, other, found) }

    found += meter_notes(log, building)
  }

  found.sorted_by(note => note.minute).reversed()
}

// A building is never written down as faulty or as mended while its meter is silent.
pub proof fn silence_is_never_judged(log: Log, building: Building, note: Note) {
  require notes(log).has(note)
  require note.happening == :ran_cold(building) or note.happening == :no_longer_short(building)
  claim log.entries[note.minute].readings.has(building)
}

// The list never keeps quiet about a building that's called for or silent.
pub proof fn trouble_is_always_listed(log: Log, building: Building, minute: DayMinute) {
  require minute <= log.now() and state(log, building, minute) != :warm
  claim any note in notes(log) {
    note.minute <= minute
      and (note.happening == :ran_cold(building)
        or note.happening == :fell_silent(building)
        or note.happening == :already_silent(building))
  }

  trouble_was_news(log, building, minute)
}

proof fn trouble_was_news(log: Log, building: Building, minute: DayMinute) {
  require minute <= log.now() and state(log, building, minute) != :warm
  claim any began in clock.midnight..=minute {
    news(log, building, began) == Happening.ran_cold(building)
      or news(log, building, began) == Happening.fell_silent(building)
      or news(log, building, began) == Happening.already_silent(building)
  }

  if news(log, building, minute) is none { trouble_was_news(log, building, minute - 1) }
}

fn trip_notes(log: Log) -> List<Note> {
  claim has_all_trips(log, result)
  claim has_all_trip_ends(log, result)
  claim every note in result { is_true(log, note) }

  var found = List<Note>()
  all = trips.find(log)
  for done, trip in all {
    invariant every noted in all[..done] {
      found.has(Note { minute: noted.start, happening: :tripped })
        and if noted.end is some(end) {
          any note in found { note.minute == end and note.happening is :steadied(_) }
        }
    }

    found.push(Note { minute: trip.start, happening: :tripped })
    if trip.end is some(end) {
      found.push(Note { minute: end, happening: :steadied(end - trip.start) })
    }
  }

  found
}

fn phone_call_notes(log: Log) -> List<Note> {
  claim has_all_phone_calls(log, result)
  claim every note in result { is_true(log, note) }

  var found = List<Note>()

  // Each caller is answered from the log as it stood then. Going backward, one copy serves them
  // all.
  var then = copy log
  for minute in reverse clock.midnight..log.end() {
    invariant every later in minute..=log.now() {
      log.entries[later].phone_call is none
        or any note in found { note.minute == later and note.happening is :phoned(_, _) }
    }

    call = log.entries[minute].phone_call else continue
    then.rewind(minute)
    reply = complaint.from_phone_call(call, minute).reply(then)
    found.push(Note { minute, happening: :phoned(call, reply.text()) })
  }

  found
}

fn meter_notes(log: Log, building: Building) -> List<Note> {
  claim every note in result { news(log, building, note.minute) == note.happening }
  claim has_all_news(log, building, result)

  var found = List<Note>()
  var earlier: Meter? = none
  for minute in clock.midnight..=log.now() {
    // `earlier` is how the meter stood a minute ago, which is what `news` compares with.
    invariant shows(earlier, state(log, building, minute - 1))
    invariant (earlier is none) == (minute == clock.midnight)
    invariant every before in 0..minute {
      if news(log, building, before) is some(happening) {
        found.has(Note { minute: before, happening })
      }
    }

    later = earlier?.next(log, building, minute) else meters.meter(log, building, minute)
    prove shows(later, state(log, building, minute))
    prove change(building, earlier, later) == news(log, building, minute)
    if change(building, earlier, later) is some(happening) {
      found.push(Note { minute, happening })
    }

    earlier = later
  }

  found
}

// At midnight, there's no earlier meter to compare with.
fn change(building: Building, earlier: Meter?, later: Meter) -> Happening? {
  // A cold building whose meter drops out must not be written down as mended.
  claim if later.is_silent() { result is none | some(:fell_silent(_) | :already_silent(_)) }

  if earlier is none and later is :silent(last) and last?.minute != clock.midnight - 1 {
    return Happening.already_silent(building)
  }

  was_silent = earlier?.is_silent() else false
  was_cold = earlier?.needs_van() else false
  if later.is_silent() and not was_silent { return Happening.fell_silent(building) }
  if later.needs_van() and not was_cold { return Happening.ran_cold(building) }
  if later.is_silent() or later.needs_van() { return none }
  if was_silent { return Happening.reported_again(building) }
  if was_cold { Happening.no_longer_short(building) } else { none }
}

pub fn Happening.building(self) -> Building? {
  match self {
    :tripped | :steadied(_) => none
    :ran_cold(at)
      | :no_longer_short(at)
      | :fell_silent(at)
      | :already_silent(at)
      | :reported_again(at) => at
    :phoned(call, _) => call.from
  }
}

pub fn Happening.sentence(self) -> Text {
  match self {
    :tripped => "The boiler tripped."
    :steadied(minutes) => "The boiler was steady again, after {clock.span(minutes)}."
    :ran_cold(building) => "{building.title} read colder than it should."
    :no_longer_short(building) => "{building.title} no longer read colder than it should."
    :fell_silent(building) => "The meter at {building.title} fell silent."
    :already_silent(building) => "The meter at {building.title} was already silent."
    :reported_again(building) => "The meter at {building.title} came back."
    :phoned(call, _) => "{call.from.title} called: “{call.words}”"
  }
}
