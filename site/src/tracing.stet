// A reading, followed back through the pipes to the minute in which its water left the plant.
import ./clock { DayMinute }
import ./log { Boiler, Log, Tenths }
import ./meters { Meter, Reading }
import ./network { Building }
import ./spells
import ./water { Journey }
import ./words { degrees }

// What the operator has chosen to trace. That's the building's latest reading, unless it has the
// minute of a past one, which a spell or an address can name.
pub data Traced { building: Building, past_reading: DayMinute? = none }

// What a meter made of the traced water. It reads only once a minute, so water that left at a low
// flow can go by unread at a higher one.
pub type Sample = measured(Tenths) | between_readings | no_reading

// A building on the way, and the minute by which the water had got there.
pub data Stop { key building: Building, minute: Int, sample: Sample }

pub data Trace {
  building: Building,
  meter: Meter,
  reading: Reading,
  journey: Journey,
  stops: List<Stop>,
}

// Traces a building's latest reading. It's none if the meter has sent nothing today.
pub fn latest(log: Log, building: Building) -> Trace? {
  claim (result is not none)
    == (meters.meter(log, building, log.now()).latest() is some(last)
      and last.minute >= clock.midnight)

  claim (result is none)
    == every minute in clock.midnight..=log.now() { not log.entries[minute].readings.has(building) }

  claim if result is some(found) {
    log.entries[found.reading.minute].readings.get(building) == found.reading.temperature
      and found.journey == water.journey(log, building.distance, found.reading.minute)
      and every stop in found.stops { found.journey.left < stop.minute <= found.reading.minute }
  }

  // It's about the same reading as the building's line, and has the same verdict.
  claim if result is some(found) {
    found.building == building
      and found.meter == meters.meter(log, building, log.now())
      and found.journey.boiler == log.entries[found.journey.left].boiler
      and every minute in found.reading.minute + 1..=log.now() {
        not log.entries[minute].readings.has(building)
      }
  }

  // It stops at each building on the way, in the minute that this water got there.
  claim if result is some(found) {
    found.stops.map(stop => stop.building)
        == network.route(building).filter(passed => passed != building)
      and every stop in found.stops {
        stop.minute == water.arrival(log, found.journey.left, stop.building.distance)
          and fits_the_meter(log, found.journey.left, stop)
      }
  }

  // Any reading that's shown on the way traces back to this same departure.
  claim if result is some(found) {
    every stop in found.stops {
      if stop.sample is :measured(_) and stop.minute >= clock.midnight {
        water.departure(log, stop.building.distance, stop.minute) == found.journey.left
      }
    }
  }

  meter = meters.meter(log, building, log.now())
  reading = try meter.latest()

  // The water that was read the evening before may have left before the log begins.
  if reading.minute < clock.midnight { return none }
  journey = water.journey(log, building.distance, reading.minute)
  var stops = List<Stop>()
  for passed in network.route(building) {
    if passed == building { continue }
    minute = water.arrival(log, journey.left, passed.distance)
    stops.push(Stop { building: passed, minute, sample: sample(log, journey.left, passed, minute) })
  }

  Trace { building, meter, reading, journey, stops }
}

// A stop has its meter's reading from that minute, unless later water had got there by then.
spec fn fits_the_meter(log: Log, left: Int, stop: Stop) -> Bool {
  sent = log.entries[stop.minute].readings.get(stop.building)
  match stop.sample {
    :measured(temperature) => sent == temperature
    :between_readings =>
      sent is not none and log.pumped[stop.minute] - log.pumped[left + 1] >= stop.building.distance
    :no_reading => sent is none
  }
}

fn sample(log: Log, left: Int, building: Building, minute: Int) -> Sample {
  temperature = log.entries[minute].readings.get(building) else return :no_reading
  gone_by = water.arrival(log, left + 1, building.distance)
  if minute < gone_by { :measured(temperature) } else { :between_readings }
}

// Where the water came from, as the operator might tell a caller.
pub fn Trace.story(self) -> Text {
  day = if @journey.left < clock.midnight { " yesterday" } else { "" }
  "This water left the plant at {clock.text(@journey.left)}{day}{circumstance(@journey.boiler)} at "
    + "{degrees(@journey.left_at)}. After {clock.span(@journey.minutes())} in the pipes, it "
    + "should have arrived at {degrees(@journey.expected)}."
}

table circumstance(boiler: Boiler) -> Str {
  :steady     => ","
  :tripped    => ", with the boiler tripped,"
  :recovering => ", with the boiler recovering,"
}

pub fn Trace.conclusion(self, now: Int) -> Text {
  gap = degrees((@reading.temperature - @journey.expected).abs())
  match @meter {
    :silent(_) =>
      "The meter has been silent for {clock.span(now - @reading.minute)}, so there’s no verdict."
    :reporting(_, :as_expected) => "The reading agrees. No van is needed."
    :reporting(_, :cooled_by_trip) => "The trip explains it. No van is needed."
    :reporting(_, :cold_by_itself) => "It’s {gap} colder than that. Send the van."
    :reporting(_, :call_held) => "{words.held_call(@building)} Send the van."
    :reporting(_, :too_warm) => "It’s {gap} warmer than that. The meter may be out."
  }
}

// This ends the story of a past reading. It gives no orders, since the line may have changed.
pub fn Trace.past_status(self) -> Text {
  status = spells.status_of(@meter, @journey.left_in_trip())
  "Its status then was “{words.spell_label(status)}”."
}
