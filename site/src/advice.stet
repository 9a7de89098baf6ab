// The board summed up in a few sentences, beginning with where to send the van.
import ./board { Board, Line }
import ./clock
import ./log { Log }
import ./meters { is_called_for }
import ./network { Building }
import ./words { degrees }

pub fn van_stops(board: Board) -> List<Line> { board.lines.filter(line => line.meter.needs_van()) }

// The van goes to each building that's called for, and to no other. It's never sent on the word of
// a silent meter.
pub proof fn the_van_follows_the_calls(log: Log) {
  claim every line in van_stops(Board(log)) {
    is_called_for(log, line.building, log.now()) and log.latest().readings.has(line.building)
  }

  claim every line in Board(log).lines {
    if is_called_for(log, line.building, log.now()) { van_stops(Board(log)).has(line) }
  }
}

pub fn headline(board: Board) -> Text {
  claim result.starts_with("Send the van") == board.lines.any(line => line.meter.needs_van())
  claim (result == "No building needs the van.") == every line in board.lines {
    line.meter is :reporting(_, verdict) and verdict != :too_warm and not line.meter.needs_van()
  }

  claim result.starts_with("Send the van")
    or result == "No building needs the van."
    or result == "No reporting meter calls for the van."

  stops = van_stops(board)
  if not stops.is_empty() { return "Send the van to {names(stops)}." }

  // An all-clear would vouch for the meters that are silent or read high too.
  if board.lines.any(line => line.meter is :silent(_) | :reporting(_, :too_warm)) {
    return "No reporting meter calls for the van."
  }

  "No building needs the van."
}

// The all-clear vouches for every building, so each has to have a fresh reading that bears it out.
pub proof fn the_all_clear_is_never_false(log: Log, building: Building) {
  require headline(Board(log)) == "No building needs the van."
  claim not is_called_for(log, building, log.now())
  claim meters.reads_as_it_should(log, building, log.now())

  spec line = Board(log).line(building)
  prove line.building == building
  prove line.meter is :reporting(_, :as_expected | :cooled_by_trip)
  prove line.meter == meters.meter(log, building, log.now())
}

pub fn details(board: Board) -> List<Text> {
  board.lines.filter_map(reason_for_van)
    + trip_news(board)
    + board.lines.filter_map(high_reading)
    + board.lines.filter_map(line => silence(line, board.now))
}

fn reason_for_van(line: Line) -> Text? {
  if line.meter is :reporting(_, :call_held) { return words.held_call(line.building) }
  :reporting(reading, :cold_by_itself) = line.meter else return none
  "{line.building.title} is {degrees(line.journey.expected - reading.temperature)} colder than it should be."
}

fn high_reading(line: Line) -> Text? {
  :reporting(reading, :too_warm) = line.meter else return none
  excess = degrees(reading.temperature - line.journey.expected)
  "{line.building.title} reads {excess} warmer than it should, so its meter may be out."
}

fn silence(line: Line, now: Int) -> Text? {
  :silent(last) = line.meter else return none
  length = if last is some(reading) { "for {clock.span(now - reading.minute)}" } else { "today" }
  said = "There’s been no reading from {line.building.title} {length}."
  words.with_history(said, line.last_shortfall)
}

fn trip_news(board: Board) -> List<Text> {
  var news = List<Text>()
  reached = board.lines.filter(line => line.arrival is some(:here(_)))
  if not reached.is_empty() { news.push("is at {names(reached)}") }
  for line in board.lines {
    some(:due(minute, _)) = line.arrival else continue
    news.push("is due at {line.building.title} in {clock.span(minute - board.now)}")
    break
  }

  if news.is_empty() { return ["There’s no boiler trip in the pipes."] }
  ["Cool water from a boiler trip {news.join(", and ")}."]
}

fn names(lines: [Line]) -> Text {
  titles = lines.map(line => line.building.title)
  if titles.size <= 2 { return titles.join(" and ") }
  "{titles[..titles.size - 1].join(", ")} and {titles[titles.size - 1]}"
}
