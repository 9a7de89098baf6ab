// A reading, followed back through the pipes to the minute in which its water left the plant.
import ./clock
import ./log { Boiler, Log, Tenths }
import ./meters { Meter, Reading }
import ./network { Building }
import ./water { Journey }
import ./words { degrees }

// A building on the way, and what its meter read in the minute that the water got there.
pub data Stop { key building: Building, minute: Int, temperature: Tenths? }

pub data Trace {
  building: Building,
  meter: Meter,
  reading: Reading,
  journey: Journey,
  boiler: Boiler,
  stops: List<Stop>,
}

// Traces a building's latest reading, however old. It's none if the meter has sent nothing today.
pub fn latest(log: Log, building: Building) -> Trace? {
  claim (result is none) == (meters.meter(log, building, log.now()).latest() is none)
  claim (result is none)
    == every minute in clock.midnight..=log.now() { not log.entries[minute].readings.has(building) }

  claim if result is some(found) {
    log.entries[found.reading.minute].readings.get(building) == found.reading.temperature
      and found.journey == water.journey(log, building.distance, found.reading.minute)
      and every stop in found.stops { found.journey.left < stop.minute <= found.reading.minute }
  }

  // It's about the same reading as the building's line, and has the same verdict.
  claim if result is some(found) {
    found.building == building
      and found.meter == meters.meter(log, building, log.now())
      and found.boiler == log.entries[found.journey.left].boiler
      and every minute in found.reading.minute + 1..=log.now() {
        not log.entries[minute].readings.has(building)
      }
  }

  // It stops at each building on the way, in the minute that this water got there.
  claim if result is some(found) {
    found.stops.map(stop => stop.building)
        == network.route(building).filter(passed => passed != building)
      and every stop in found.stops {
        stop.minute == water.arrival(log, found.journey.left, stop.building.distance)
          and stop.temperature == log.entries[stop.minute].readings.get(stop.building)
      }
  }

  // Any reading that's shown on the way traces back to this same departure.
  claim if result is some(found) {
    every stop in found.stops {
      if stop.temperature is not none and stop.minute >= clock.midnight {
        water.departure(log, stop.building.distance, stop.minute) == found.journey.left
      }
    }
  }

  meter = meters.meter(log, building, log.now())
  reading = try meter.latest()
  journey = water.journey(log, building.distance, reading.minute)
  var stops = List<Stop>()
  for passed in network.route(building) {
    if passed == building { continue }
    minute = water.arrival(log, journey.left, passed.distance)
    stops.push(Stop {
      building: passed,
      minute,
      temperature: log.entries[minute].readings.get(passed),
    })
  }

  Trace { building, meter, reading, journey, boiler: log.entries[journey.left].boiler, stops }
}

// Where the water came from, as the operator might tell a caller.
pub fn Trace.story(self) -> Text {
  "This water left the plant at {clock.text(@journey.left)}{circumstance(@boiler)} at "
    + "{degrees(@journey.left_at)}. After {clock.span(@journey.minutes())} in the pipes, it "
    + "should have arrived at {degrees(@journey.expected)}."
}

table circumstance(boiler: Boiler) -> Str {
  :steady     => ","
  :tripped    => ", with the boiler tripped,"
  :recovering => ", with the boiler recovering,"
}

pub fn Trace.conclusion(self, now: Int) -> Text {
  gap = degrees((@reading.temperature - @journey.expected).abs())
  match @meter {
    :silent(_) =>
      "The meter has been silent for {clock.span(now - @reading.minute)}, so there’s no verdict."
    :reporting(_, :as_expected) => "The reading agrees. No van is needed."
    :reporting(_, :cooled_by_trip) => "The trip explains it. No van is needed."
    :reporting(_, :cold_by_itself) => "It’s {gap} colder than that. Send the van."
    :reporting(_, :too_warm) => "It’s {gap} warmer than that. The meter may be out."
  }
}
