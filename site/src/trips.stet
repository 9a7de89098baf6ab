// Boiler trips, and when the cool water from each one comes to a building.
import ./log { Log }
import ./network { Distance }
import ./water

// A run of minutes in which the boiler wasn't steady. `end` is the first steady minute after it,
// and is none until that has been played.
pub data Trip { start: Int, end: Int? }

// What the board says of a trip at one building. `first_due` is the forecast that was made when the
// boiler tripped, and `clears` is none while nobody knows when the boiler will be back.
pub type Arrival =
  | due(minute: Int, first_due: Int)
  | here(clears: Int?)
  | passed(came: Int, cleared: Int)

// Whether this is one whole trip of the log.
pub spec fn is_logged(log: Log, trip: Trip) -> Bool {
  end = trip.end else log.end()
  0 <= trip.start < end <= log.end()
    and (trip.start == 0 or log.entries[trip.start - 1].boiler == :steady)
    and (trip.end is none or (end <= log.now() and log.entries[end].boiler == :steady))
    and every minute in trip.start..end { log.entries[minute].boiler != :steady }
}

// These are the log's trips, in order, and no minute in which the boiler wasn't steady is left out.
pub spec fn are_all_trips(log: Log, trips: [Trip]) -> Bool {
  (every trip in trips { is_logged(log, trip) })
    and (every later in 0..trips.size {
      every earlier in 0..later { trips[earlier].start < trips[later].start }
    })
    and every minute in 0..=log.now() {
      is_steady(log, minute)
        or any trip in trips { trip.start <= minute < (trip.end else log.end()) }
    }
}

spec fn is_steady(log: Log, minute: Int) -> Bool { log.entries[minute].boiler == :steady }

// The trips so far, earliest first.
pub fn find(log: Log) -> List<Trip> {
  claim every trip in result { is_logged(log, trip) }
  claim every minute in 0..=log.now() {
    if starts_trip(log, minute) { result.any(trip => trip.start == minute) }
  }

  claim are_all_trips(log, result)
  claim every minute in 1..=log.now() {
    if ends_trip(log, minute) { result.any(trip => trip.end == minute) }
  }

  var trips = List<Trip>()
  for minute in 0..=log.now() {
    if starts_trip(log, minute) { trips.push(trip_from(log, minute)) }
  }

  trips
}

pub fn starts_trip(log: Log, minute: Int) -> Bool {
  log.entries[minute].boiler != :steady
    and (minute == 0 or log.entries[minute - 1].boiler == :steady)
}

pub spec fn ends_trip(log: Log, minute: Int) -> Bool {
  is_steady(log, minute) and not is_steady(log, minute - 1)
}

fn trip_from(log: Log, start: Int) -> Trip {
  require 0 <= start <= log.now() and starts_trip(log, start)
  claim result.start == start and is_logged(log, result)

  for minute in start..=log.now() {
    if log.entries[minute].boiler == :steady { return Trip { start, end: minute } }
  }

  Trip { start, end: none }
}

pub fn Trip.arrival(self, log: Log, distance: Distance) -> Arrival {
  require 0 <= @start <= (@end else log.now()) <= log.now()

  // This agrees with the time that the building's line gives for when its water left.
  spec left = water.departure(log, distance, log.now())
  claim (result is :due(_, _)) == (left < @start)
  claim (result is :passed(_, _)) == (@end is some(end) and left >= end)
  claim match result {
    :due(minute, _) => minute > log.now() and minute == water.arrival(log, @start, distance)
    :here(clears) => (clears is none) == (@end is none)
    :passed(came, cleared) => came <= cleared <= log.now()
  }

  front = water.arrival(log, @start, distance)
  if front > log.now() {
    return :due(front, @start + distance.ceil_div(log.entries[@start].flow))
  }

  steady_again = @end else return :here(none)
  back = water.arrival(log, steady_again, distance)
  if back > log.now() { :here(back) } else { :passed(front, back) }
}

// The minute in which the trip's coldest water has left so far, and the earliest on a tie.
pub fn Trip.coldest_departure(self, log: Log) -> Int {
  require 0 <= @start < (@end else log.end()) <= log.end()
  claim @start <= result < (@end else log.end())
  claim every minute in @start..(@end else log.end()) {
    log.entries[result].supply <= log.entries[minute].supply
      and (minute >= result or log.entries[result].supply < log.entries[minute].supply)
  }

  var coldest = @start
  for minute in @start..(@end else log.end()) {
    if log.entries[minute].supply < log.entries[coldest].supply { coldest = minute }
  }

  coldest
}

// The trip that matters at this distance: the earliest that hasn't passed, or else the latest.
pub fn next_arrival(log: Log, trips: [Trip], distance: Distance) -> Arrival? {
  proved require are_all_trips(log, trips)
  claim fits_the_water(log, distance, result)

  arrivals = trips.map(trip => trip.arrival(log, distance))
  arrivals.first_where(arrival => arrival is not :passed(_, _)) else arrivals.last()
}

// What a line has to say of trips, going only by the boiler's log and by when the line's water
// left.
pub spec fn fits_the_water(log: Log, distance: Distance, notice: Arrival?) -> Bool {
  (left, now) = (water.departure(log, distance, log.now()), log.now())
  match notice {
    none => every minute in 0..=now { is_steady(log, minute) }

    // It's the first trip behind this water, and the first forecast used only the flow of that
    // time.
    some(:due(due, first_due)) => any start in left + 1..=now {
      not is_steady(log, start)
        and (every minute in left..start { is_steady(log, minute) })
        and due == water.arrival(log, start, distance)
        and first_due == start + distance.ceil_div(log.entries[start].flow)
    }

    // This water left in a trip, which clears with the first steady water behind it, if there is
    // any.
    some(:here(none)) => every minute in left..=now { not is_steady(log, minute) }
    some(:here(some(clears))) => any end in left + 1..=now {
      is_steady(log, end)
        and (every minute in left..end { not is_steady(log, minute) })
        and clears == water.arrival(log, end, distance)
    }

    // It's the latest trip, and it was over by the time that this water left.
    some(:passed(came, cleared)) => any end in 1..=left {
      (every minute in end..=now { is_steady(log, minute) })
        and cleared == water.arrival(log, end, distance)
        and any start in 0..end {
          is_logged(log, Trip { start, end }) and came == water.arrival(log, start, distance)
        }
    }
  }
}

// The stretch of the pipes that a trip's water fills, as distances from the plant.
pub data Slug { back: Int, front: Int }

// While the boiler is still out, the slug reaches back to the plant.
pub fn Trip.slug(self, log: Log) -> Slug {
  Slug { back: water.traveled(log, @end else log.now()), front: water.traveled(log, @start) }
}

// The part of the slug that lies between two distances, if any does.
pub fn Slug.between(self, near: Int, far: Int) -> Slug? {
  (back, front) = (max(@back, near), min(@front, far))
  if back < front { Slug { back, front } } else { none }
}
