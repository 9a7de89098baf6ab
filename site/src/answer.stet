// What a caller is told about the time from "Cold since" through the latest minute of a log.
import ./clock { DayMinute }
import ./log { Log, Tenths }
import ./meters { Shortfall }
import ./network { Building, Distance }
import ./spells { Spell }
import ./trips { Arrival, Trip }
import ./water
import ./words { degrees }

// A call for the van. `end` is the first minute without it, and is none while it stands.
data VanCall { start: DayMinute, end: Int? }

// A trip's water at one building. `comes` and `coldest` are forecasts for water that's on its way.
data Visit { trip: Trip, comes: Int, arrival: Arrival, coldest: Tenths }

pub type Answer {
  pub readonly spells: List<Spell>,
  calls: List<VanCall>,
  is_held: Bool,
  visits: List<Visit>,
  last_shortfall: Shortfall?,
}

pub fn Answer.new(log: Log, building: Building, since: DayMinute) -> Answer {
  require since <= log.now()

  found = spells.find(log, building, since)
  meter = meters.meter(log, building, log.now())
  Answer {
    calls: found.filter_map(spell => van_call(log, building, spell)),
    spells: found,
    is_held: meter is :reporting(_, :call_held),
    visits: trips.find(log).filter_map(trip => visit(log, building.distance, since, trip)),
    last_shortfall: meter.last_shortfall(log, building),
  }
}

fn van_call(log: Log, building: Building, spell: Spell) -> VanCall? {
  if spell.status != :van_called_for { return none }
  end = if spell.end <= log.now() { spell.end } else { none }
  VanCall { start: meters.call_began(log, building, spell.start), end }
}

// It's none unless the trip's water is due, or was there in some minute from `since` on. A short
// trip can go by between two minutes.
fn visit(log: Log, distance: Distance, since: DayMinute, trip: Trip) -> Visit? {
  arrival = trip.arrival(log, distance)
  if arrival is :passed(came, cleared) and cleared <= max(came, since) { return none }
  left = trip.coldest_departure(log)
  coldest = water.cooled(log.entries[left].supply, water.arrival(log, left, distance) - left)
  Visit { trip, comes: water.arrival(log, trip.start, distance), arrival, coldest }
}

pub fn Answer.sentences(self) -> List<Text> {
  var said = List<Text>()
  for call in @calls {
    if call.end is none {
      said.push("A job for the van, called for since {clock.text(call.start)}.")
    }
  }

  if @is_held { said.push("The trip may be hiding the fault.") }
  for call in @calls {
    end = call.end else continue
    said.push("The van was called for {clock.text(call.start)}–{clock.text(end)}.")
  }

  for visit in @visits { said.push(visit.sentence()) }
  if @spells.any(spell => spell.status == :reads_high) {
    said.push("The meter read high, so it may be out.")
  }

  if @spells.any(spell => spell.status.is_silent()) {
    part = if @spells.all(spell => spell.status.is_silent()) { "all" } else { "some" }
    silence = "The meter was silent for {part} of that time, so a fault can’t be ruled out."
    said.push(words.with_history(silence, @last_shortfall))
  }

  if @spells.all(spell => spell.status == :as_expected) {
    said.push("The meter showed no lack of heat.")
  }

  said
}

pub fn Answer.text(self) -> Text { @sentences().join(" ") }

fn Visit.sentence(self) -> Text {
  so_far = if @trip.end is none { " so far" } else { "" }
  comes = clock.text(@comes)
  timing = match @arrival {
    :due(_, _) => "is due at {comes} if the flow holds"
    :here(none) => "has been there since {comes}"
    :here(some(clears)) =>
      "has been there since {comes}, and clears at {clock.text(clears)} if the flow holds"
    :passed(_, cleared) => "was there {comes}–{clock.text(cleared)}"
  }

  "Water from the {clock.text(@trip.start)} trip, about {degrees(@coldest)} at its "
    + "coldest{so_far}, {timing}."
}
