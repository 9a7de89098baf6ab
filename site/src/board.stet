// The arrivals board for the latest minute of a log.
import ./clock { DayMinute }
import ./log { Log }
import ./meters { Meter }
import ./network { Building }
import ./trips { Arrival, Slug }
import ./water { Journey }

pub data Line { key building: Building, journey: Journey, meter: Meter, arrival: Arrival? }

// How far the water that left on the hour has got.
pub data HourMark { key left: Int, distance: Int }

pub data Board { now: DayMinute, lines: List<Line>, slugs: List<Slug>, hour_marks: List<HourMark> }

pub fn Board.new(log: Log) -> Board {
  claim result.now == log.now()
  claim result.lines.map(line => line.building) == Building.all
  claim every line in result.lines {
    line.journey == water.journey(log, line.building.distance, log.now())
      and line.meter == meters.meter(log, line.building, log.now())
  }

  now = log.now()
  found = trips.find(log)
  lines = Building.all.map(building => Line {
    building,
    journey: water.journey(log, building.distance, now),
    meter: meters.meter(log, building, now),
    arrival: trips.next_arrival(log, found, building.distance),
  })

  slugs = found.filter_map(trip => trip.slug(log).between(0, network.far_end))
  Board { now, lines, slugs, hour_marks: hour_marks(log) }
}

pub fn Board.line(self, building: Building) -> Line { @lines[Int(building)] }

fn hour_marks(log: Log) -> List<HourMark> {
  var marks = List<HourMark>()
  for left in 0..=log.now() by 60 {
    distance = water.traveled(log, left)
    if distance < network.far_end { marks.push(HourMark { left, distance }) }
  }

  marks
}
