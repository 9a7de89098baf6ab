// Compares complaints on made-up nights with a slow model, which follows the rules in README.md a
// minute at a time. It shares nothing with the real code but the printing of times and
// temperatures.
import ./answer { Answer }
import ./clock { midnight }
import ./log { Boiler, Entry, Log }
import ./samples { steady }
import ./tally { Tally }
import ./words { degrees }

// Town Baths is 45,000 liters out, so its water takes from one to five minutes.
table Pace | flow: Int {
  slow     | 9_000
  usual    | 15_000
  fast     | 50_000
}

table Meter | error: Int? {
  silent    | none
  short     | -31
  low       | -30
  exact     | 0
  high      | 31
}

type Moment { pace: Pace, boiler: Boiler, is_cool: Bool, meter: Meter, lasts_longer: Bool }

fn night(moments: [Moment]) -> List<Entry> {
  var entries = steady(midnight + 1, flow: 15_000)
  for moment in moments {
    for _ in 0..(if moment.lasts_longer { 3 } else { 1 }) {
      supply = if moment.is_cool { 500 } else { 800 }
      entries.push(Entry { flow: moment.pace.flow, supply, boiler: moment.boiler })
      error = moment.meter.error else continue
      minute = entries.size - 1
      entries[minute].readings[:town_baths] = should_be(entries, minute) + error
    }
  }

  entries
}

// After the last entry, the flow holds.
fn gets_there(entries: [Entry], left: Int) -> Int {
  var minute = left, pumped = 0
  while pumped < 45_000 {
    pumped += entries[min(minute, entries.size - 1)].flow
    minute += 1
  }

  minute
}

fn left_at(entries: [Entry], minute: Int) -> Int {
  var left = minute
  while gets_there(entries, left) > minute { left -= 1 }
  left
}

fn after(supply: Int, minutes: Int) -> Int { 50 + (supply - 50) * 2_400 / (2_400 + minutes) }

fn should_be(entries: [Entry], minute: Int) -> Int {
  left = left_at(entries, minute)
  after(entries[left].supply, minute - left)
}

fn error_at(entries: [Entry], minute: Int) -> Int? {
  (try entries[minute].readings.get(:town_baths)) - should_be(entries, minute)
}

const van = "Van called for"

fn status_at(entries: [Entry], minute: Int) -> Text {
  in_trip = entries[left_at(entries, minute)].boiler != :steady
  error = error_at(entries, minute)
    else return if in_trip { "Silent, in a trip’s water" } else { "Silent" }

  if error < -30 or (in_trip and status_at(entries, minute - 1) == van) { return van }
  if error > 30 { "Reads high" } else if in_trip { "Cool from trip" } else { "As expected" }
}

// The longest runs of these minutes that have one value.
fn runs(first: Int, last: Int, value_at: fn(Int) -> Text) -> List<List<Int>> {
  var found = List<List<Int>>()
  for minute in first..=last {
    if minute == first or value_at(minute) != value_at(minute - 1) { found.push([]) }
    found[found.size - 1].push(minute)
  }

  found
}

fn of_the_van(entries: [Entry], since: Int) -> List<Text> {
  now = entries.size - 1
  var stands = List<Text>(), ended = List<Text>()
  for run in runs(midnight, now, minute => status_at(entries, minute)) {
    (start, end) = (run[0], run[0] + run.size)
    if status_at(entries, start) != van or end <= since { continue }
    if end <= now {
      ended.push("The van was called for {clock.text(start)}–{clock.text(end)}.")
    } else {
      stands.push("A job for the van, called for since {clock.text(start)}.")
      if error_at(entries, now) is some(error) and error >= -30 {
        stands.push("The trip may be hiding the fault.")
      }
    }
  }

  stands + ended
}

fn of_trips(entries: [Entry], since: Int) -> List<Text> {
  now = entries.size - 1
  var said = List<Text>()
  for run in runs(midnight, now, minute => "{entries[minute].boiler == :steady}") {
    if entries[run[0]].boiler == :steady { continue }
    there = List
      .filled_by(now + 1 - midnight, i => midnight + i)
      .filter(minute => run.has(left_at(entries, minute)))
    timing = if left_at(entries, now) < run[0] {
      "is due at {clock.text(gets_there(entries, run[0]))} if the flow holds"
    } else if not there.any(minute => minute >= since) {
      continue
    } else if not there.has(now) {
      "was there {clock.text(there[0])}–{clock.text(there[0] + there.size)}"
    } else if run.has(now) {
      "has been there since {clock.text(there[0])}"
    } else {
      "has been there since {clock.text(there[0])}, and clears at "
        + "{clock.text(gets_there(entries, run[0] + run.size))} if the flow holds"
    }

    left = run.sorted_by(minute => (entries[minute].supply, minute))[0]
    figure = degrees(after(entries[left].supply, gets_there(entries, left) - left))
    coldest = if run.has(now) { "coldest so far" } else { "coldest" }
    said.push(
      "Water from the {clock.text(run[0])} trip, about {figure} at its {coldest}, {timing}."
    )
  }

  said
}

fn of_the_meter(entries: [Entry], since: Int) -> List<Text> {
  now = entries.size - 1
  statuses = List.filled_by(now + 1 - since, i => status_at(entries, since + i))
  silent = statuses.count(status => status.starts_with("Silent"))
  var said = List<Text>()
  if statuses.has("Reads high") { said.push("The meter read high, so it may be out.") }
  if silent > 0 {
    part = if silent == statuses.size { "all" } else { "some" }
    said.push("The meter was silent for {part} of that time, so a fault can’t be ruled out.")
  }

  heard = entries.find_last_where(entry => entry.readings.has(:town_baths))
  if heard is some(last) and last < now and error_at(entries, last) is some(error) and error < -30 {
    said.push(
      "Its last reading, at {clock.text(last)}, was {degrees(-error)} colder than it should have been."
    )
  }

  if statuses.all(status => status == "As expected") {
    said.push("The meter showed no lack of heat.")
  }

  said
}

fn added_up(entries: [Entry], since: Int) -> Text {
  statuses = List.filled_by(entries.size - since, i => status_at(entries, since + i))
  own = statuses.count(status => status == van)
  trip = statuses.count(status => status == "Cool from trip")
  good = statuses.count(status => status == "As expected")
  other = statuses.size - own - trip - good
  if other == statuses.size { return "None of that time can be judged." }

  var said = List<Text>()
  if own > 0 and trip > 0 {
    said.push(
      "Short of heat for {clock.span(own + trip)}: {clock.span(own)} from its own fault, and "
        + "{clock.span(trip)} from a trip."
    )
  } else if own + trip > 0 {
    cause = if own > 0 { "its own fault" } else { "a trip" }
    said.push("Short of heat for {clock.span(own + trip)}, from {cause}.")
  }

  var percent = 100
  while percent * statuses.size > good * 100 { percent -= 1 }
  if other == 0 {
    said.push("Good heat for {percent}% of the time.")
  } else {
    if good > 0 { said.push("Good heat for at least {percent}% of the time.") }
    said.push("The other {clock.span(other)} can’t be judged.")
  }

  said.join(" ")
}

test "the spells and the answer agree with a slow model" (moments: List<Moment>) {
  set_time_limit(120s)

  // Only so many fit in a day.
  entries = night(moments[..min(moments.size, 400)])
  log = Log(entries)
  for since in midnight..entries.size by entries.size.ceil_div(400) {
    found = Answer(log, :town_baths, since)
    said = of_the_van(entries, since) + of_trips(entries, since) + of_the_meter(entries, since)
    expect found.text() == said.join(" ")
    expect Tally(found.spells).text() == added_up(entries, since)

    spells = runs(since, log.now(), minute => status_at(entries, minute))
    expect found.spells.size == spells.size
    for i, run in spells {
      spell = found.spells[i]
      expect (spell.start, spell.end) == (run[0], run[0] + run.size)
      expect words.spell_label(spell.status) == status_at(entries, run[0])
      readings = run.filter_map(it => (try entries[it].readings.get(:town_baths), it))
      expect spell.coldest.map(it => (it.temperature, it.minute)) == readings.min()
    }
  }
}
