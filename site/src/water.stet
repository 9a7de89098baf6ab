// The flow model. Water moves through the pipes in order and without mixing, pushed along by what
// the plant pumps behind it, and it cools a little for each minute that it spends on the way.
import ./clock { DayMinute }
import ./log { Boiler, Log, Tenths }
import ./network { Distance }

const ground_temperature = 50

// After this many minutes in the pipes, water would have lost half its warmth to the ground.
const half_cooled_after = 2_400

// Where some water came from, and how warm that should leave it. `boiler` is as it stood then.
pub data Journey { left: Int, left_at: Tenths, boiler: Boiler, arrived: Int, expected: Tenths }

pub fn Journey.minutes(self) -> Int { @arrived - @left }

pub fn Journey.left_in_trip(self) -> Bool { @boiler != :steady }

// The journey of the water that was at this distance in the minute `arrived`.
pub fn journey(log: Log, distance: Distance, arrived: DayMinute) -> Journey {
  require arrived <= log.now()
  claim result.arrived == arrived and result.left == departure(log, distance, arrived)
  claim result.left_at == log.entries[result.left].supply
  claim result.boiler == log.entries[result.left].boiler
  claim result.left_in_trip() == is_trip_water(log, distance, arrived)
  claim result.expected == cooled(result.left_at, result.minutes())
  claim result.expected == should_be(log, distance, arrived)

  left = departure(log, distance, arrived)
  (left_at, boiler) = (log.entries[left].supply, log.entries[left].boiler)
  Journey { left, left_at, boiler, arrived, expected: cooled(left_at, arrived - left) }
}

// The model's answer for that water, for claims to use. It keeps 2,400 / (2,400 + its minutes on
// the way) of its warmth over the ground's five degrees.
pub spec fn should_be(log: Log, distance: Distance, arrived: DayMinute) -> Int {
  opaque

  require arrived <= log.now()

  left = departure(log, distance, arrived)
  50 + (log.entries[left].supply - 50) * 2_400 / (2_400 + (arrived - left))
}

// Whether that water left the plant in a trip, for claims to use.
pub spec fn is_trip_water(log: Log, distance: Distance, arrived: DayMinute) -> Bool {
  require arrived <= log.now()

  log.entries[departure(log, distance, arrived)].boiler != :steady
}

// The minute in which that water left the plant.
pub fn departure(log: Log, distance: Distance, arrived: DayMinute) -> Int {
  require arrived <= log.now()
  claim 0 <= result < arrived

  // All the water that left by then has come this far, and none that left later has.
  claim every left in 0..=arrived {
    (log.pumped[arrived] - log.pumped[left] >= distance) == (left <= result)
  }

  log.pumped.partition_point(total => total <= log.pumped[arrived] - distance) - 1
}

pub fn cooled(left_at: Tenths, minutes: Int) -> Tenths {
  require minutes >= 0
  claim if left_at >= ground_temperature { ground_temperature <= result <= left_at }

  warmth = left_at - ground_temperature
  ground_temperature + warmth * half_cooled_after / (half_cooled_after + minutes)
}

// How far the water that left in this minute has got by now.
pub fn traveled(log: Log, left: Int) -> Int {
  require 0 <= left <= log.now()

  log.pumped[log.now()] - log.pumped[left]
}

// The minute in which the water that left at `left` reaches this distance. If it isn't there yet,
// this is a forecast that the present flow will hold, since nobody knows what demand will do.
pub fn arrival(log: Log, left: Int, distance: Distance) -> Int {
  require 0 <= left <= log.now()
  spec to_go = distance - traveled(log, left)
  spec wait = result - log.now()
  claim result > left
  claim (wait > 0) == (to_go > 0)
  claim if wait > 0 {
    (wait - 1) * log.latest().flow < to_go <= wait * log.latest().flow
  }

  claim every minute in 0..=log.now() {
    (log.pumped[minute] - log.pumped[left] >= distance) == (minute >= result)
  }

  remaining = distance - traveled(log, left)
  if remaining > 0 { return log.now() + remaining.ceil_div(log.latest().flow) }
  log.pumped.partition_point(total => total < log.pumped[left] + distance)
}

// Water is never due at a far building before a nearer one, so a trip runs down the board in order.
pub proof fn arrivals_keep_their_order(log: Log, left: Int, near: Distance, far: Distance) {
  require 0 <= left <= log.now() and near <= far
  claim arrival(log, left, near) <= arrival(log, left, far)
}

// From one minute to the next, a forecast can only draw nearer if the flow has risen, and can only
// slip if it has fallen. So while the flow holds, the water comes just when it was due.
pub proof fn forecasts_follow_the_flow(log: Log, before: DayMinute, left: Int, distance: Distance) {
  require before + 1 == log.now() and 0 <= left <= before

  spec was_due = arrival(log.until(before), left, distance)
  spec due = arrival(log, left, distance)
  claim if due < was_due { log.latest().flow > log.entries[before].flow }
  claim if due > was_due { log.latest().flow < log.entries[before].flow }
}

// What's played later has no bearing on where earlier water came from.
pub proof fn hindsight_changes_no_journey(
  log: Log,
  distance: Distance,
  arrived: DayMinute,
  cut: DayMinute,
) {
  require arrived <= cut <= log.now()
  claim departure(log.until(cut), distance, arrived) == departure(log, distance, arrived)
  claim should_be(log.until(cut), distance, arrived) == should_be(log, distance, arrived)
}
