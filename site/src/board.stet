// The arrivals board for the latest minute of a log.
import ./clock { DayMinute }
import ./log { Log }
import ./meters { Meter, Shortfall }
import ./network { Building, Distance }
import ./trips { Arrival, Slug, Trip }
import ./water { Journey }

pub data Line {
  key building: Building,
  journey: Journey,
  meter: Meter,
  last_shortfall: Shortfall?,
  arrival: Arrival?,
}

// How far the water that left on the hour has got.
pub data HourMark { key left: Int, distance: Int }

pub data Board { now: DayMinute, lines: List<Line>, slugs: List<Slug>, hour_marks: List<HourMark> }

pub fn Board.new(log: Log) -> Board {
  claim result.now == log.now()
  claim result.lines.map(line => line.building) == Building.all
  claim every line in result.lines {
    line.journey == water.journey(log, line.building.distance, log.now())
      and line.meter == meters.meter(log, line.building, log.now())
      and line.meter.needs_van() == meters.is_called_for(log, line.building, log.now())
  }

  claim every line in result.lines {
    trips.fits_the_water(log, line.building.distance, line.arrival)
  }

  // A line never contradicts itself: a trip that's blamed for a reading is shown as here, and one
  // that's here never goes with "As expected". Nor is a trip ever due at a time that has gone by.
  claim every line in result.lines {
    (if line.meter is :reporting(_, :cooled_by_trip) { line.arrival is some(:here(_)) })
      and (if line.meter is :reporting(_, :as_expected) { line.arrival is not some(:here(_)) })
      and (if line.arrival is some(:due(minute, _)) { minute > log.now() })
  }

  // The pipes hold cool water just where the water left in a trip.
  claim every distance: Distance {
    (any slug in result.slugs { slug.back < distance <= slug.front })
      == water.is_trip_water(log, distance, log.now())
  }

  found = trips.find(log)
  lines = Building.all.map(building => line_for(log, building, found))
  slugs = found.filter_map(trip => trip.slug(log).between(0, network.far_end))
  Board { now: log.now(), lines, slugs, hour_marks: hour_marks(log) }
}

fn line_for(log: Log, building: Building, found: [Trip]) -> Line {
  proved require trips.are_all_trips(log, found)
  claim result.building == building
  claim result.meter.needs_van() == meters.is_called_for(log, building, log.now())

  meter = meters.meter(log, building, log.now())
  Line {
    building,
    journey: water.journey(log, building.distance, log.now()),
    meter,
    last_shortfall: meter.last_shortfall(log, building),
    arrival: trips.next_arrival(log, found, building.distance),
  }
}

pub fn Board.line(self, building: Building) -> Line { @lines[Int(building)] }

// The table looks each row up by its building.
pub proof fn each_building_finds_its_own_line(log: Log, building: Building) {
  claim Board(log).line(building).building == building
}

fn hour_marks(log: Log) -> List<HourMark> {
  var marks = List<HourMark>()
  for left in 0..=log.now() by 60 {
    distance = water.traveled(log, left)
    if distance < network.far_end { marks.push(HourMark { left, distance }) }
  }

  marks
}
