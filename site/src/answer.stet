// What a caller is told about the time from "Cold since" through the latest minute of a log.
import ./clock { DayMinute }
import ./log { Log, Tenths }
import ./meters { Shortfall, is_called_for }
import ./network { Building, Distance }
import ./spells { Spell }
import ./trips { Arrival, Trip }
import ./water
import ./words { degrees }

// A call for the van. `end` is the first minute without it, and is none while it stands.
data VanCall { start: DayMinute, end: Int? }

// A trip's water at one building. `comes` and `coldest` are forecasts for water that's on its way.
data Visit { trip: Trip, comes: Int, arrival: Arrival, coldest: Tenths }

pub type Answer {
  pub readonly spells: List<Spell>,
  van_calls: List<VanCall>,
  is_held: Bool,
  visits: List<Visit>,
  last_shortfall: Shortfall?,
}

// The van was wanted from its start up to its end, and in neither of the minutes round that.
spec fn is_whole_van_call(log: Log, building: Building, call: VanCall) -> Bool {
  end = call.end else log.end()
  call.start < end
    and (call.end is none or end <= log.now())
    and (every minute in call.start..end { is_called_for(log, building, minute) })
    and not is_called_for(log, building, call.start - 1)
    and not is_called_for(log, building, end)
}

// These are the calls that stood in any minute from `since` on, with their real times.
spec fn are_all_van_calls(
  log: Log,
  building: Building,
  since: DayMinute,
  calls: [VanCall],
) -> Bool {
  (every call in calls {
    is_whole_van_call(log, building, call) and (call.end else log.end()) > since
  })
    and every minute in since..=log.now() {
      not is_called_for(log, building, minute)
        or any call in calls { call.start <= minute < (call.end else log.end()) }
    }
}

// The trip's water is still to come, or was there in one of these minutes.
spec fn matters(log: Log, distance: Distance, since: DayMinute, trip: Trip) -> Bool {
  water.departure(log, distance, log.now()) < trip.start or any minute in since..=log.now() {
    trip.start <= water.departure(log, distance, minute) < (trip.end else log.end())
  }
}

spec fn are_all_visits(log: Log, distance: Distance, since: DayMinute, visits: [Visit]) -> Bool {
  (every visit in visits {
    trips.is_logged(log, visit.trip) and matters(log, distance, since, visit.trip)
  })
    and every trip in trips.find(log) {
      not matters(log, distance, since, trip) or any visit in visits { visit.trip == trip }
    }
}

pub fn Answer.new(log: Log, building: Building, since: DayMinute) -> Answer {
  require since <= log.now()
  claim spells.are_all_spells(log, building, since, result.spells)
  claim are_all_van_calls(log, building, since, result.van_calls)
  claim are_all_visits(log, building.distance, since, result.visits)
  claim result.is_held
    == (is_called_for(log, building, log.now())
      and not meters.reads_short(log, building, log.now()))

  found = spells.find(log, building, since)
  meter = meters.meter(log, building, log.now())
  Answer {
    van_calls: van_calls(log, building, since, found),
    spells: found,
    is_held: meter is :reporting(_, :call_held),
    visits: visits(log, building.distance, since),
    last_shortfall: meter.last_shortfall(log, building),
  }
}

fn van_calls(log: Log, building: Building, since: DayMinute, found: [Spell]) -> List<VanCall> {
  proved require since <= log.now() and spells.are_all_spells(log, building, since, found)
  claim are_all_van_calls(log, building, since, result)

  var calls = List<VanCall>()
  for done, spell in found {
    invariant every call in calls {
      is_whole_van_call(log, building, call) and (call.end else log.end()) > since
    }

    invariant every earlier in found[..done] {
      earlier.status != :van_called_for or any call in calls {
        call.start <= earlier.start and (call.end else log.end()) == earlier.end
      }
    }

    // A call ends with its spell, since the next minute has another status.
    prove if done + 1 < found.size { spells.status_at(log, building, spell.end) != spell.status }
    if van_call(log, building, spell) is some(call) { calls.push(call) }
  }

  prove every minute in since..=log.now() {
    if is_called_for(log, building, minute) {
      spells.status_at(log, building, minute) == :van_called_for
    }
  }

  calls
}

fn visits(log: Log, distance: Distance, since: DayMinute) -> List<Visit> {
  require since <= log.now()
  claim are_all_visits(log, distance, since, result)

  trips.find(log).filter_map(trip => visit(log, distance, since, trip))
}

fn van_call(log: Log, building: Building, spell: Spell) -> VanCall? {
  proved require spells.is_true(log, building, spell)
  claim (result is none) == (spell.status != :van_called_for)
  claim if result is some(call) {
    call.start <= spell.start
      and (call.end is none) == (spell.end > log.now())
      and (call.end else log.end()) == spell.end
      and if not is_called_for(log, building, spell.end) { is_whole_van_call(log, building, call) }
  }

  if spell.status != :van_called_for { return none }
  prove every minute in spell.start..spell.end { is_called_for(log, building, minute) }

  end = if spell.end <= log.now() { spell.end } else { none }
  VanCall { start: meters.van_call_began(log, building, spell.start), end }
}

// It's none unless the trip's water is due, or was there in some minute from `since` on. A short
// trip can go by between two minutes.
fn visit(log: Log, distance: Distance, since: DayMinute, trip: Trip) -> Visit? {
  require since <= log.now()
  proved require trips.is_logged(log, trip)
  claim (result is not none) == matters(log, distance, since, trip)
  claim if result is some(found) { found.trip == trip }

  arrival = trip.arrival(log, distance)
  if arrival is :passed(came, cleared) and cleared <= max(came, since) { return none }

  // If it has passed, this is the first of those minutes in which it was there.
  prove if arrival is :passed(came, _) {
    trip.start <= water.departure(log, distance, max(came, since)) < (trip.end else log.end())
  }

  left = trip.coldest_departure(log)
  coldest = water.cooled(log.entries[left].supply, water.arrival(log, left, distance) - left)
  Visit { trip, comes: water.arrival(log, trip.start, distance), arrival, coldest }
}

pub fn Answer.sentences(self) -> List<Text> {
  claim result.has("The meter showed no lack of heat.")
    == every spell in @spells { spell.status == :as_expected }

  var said = List<Text>()
  for call in @van_calls {
    if call.end is none {
      said.push("A job for the van, called for since {clock.text(call.start)}.")
    }
  }

  if @is_held { said.push("The trip may be hiding the fault.") }
  for call in @van_calls {
    end = call.end else continue
    said.push("The van was called for {clock.text(call.start)}–{clock.text(end)}.")
  }

  for visit in @visits { said.push(visit.sentence()) }
  if @spells.any(spell => spell.status == :reads_high) {
    said.push("The meter read high, so it may be out.")
  }

  if @spells.any(spell => spell.status.is_silent()) {
    part = if @spells.all(spell => spell.status.is_silent()) { "all" } else { "some" }
    silence = "The meter was silent for {part} of that time, so a fault can’t be ruled out."
    said.push(words.with_history(silence, @last_shortfall))
  }

  if @spells.all(spell => spell.status == :as_expected) {
    said.push("The meter showed no lack of heat.")
  }

  said
}

// A caller is never told of no lack of heat unless every one of those minutes was sound.
pub proof fn no_caller_is_brushed_off(
  log: Log,
  building: Building,
  since: DayMinute,
  minute: DayMinute,
) {
  require since <= minute <= log.now()
  require Answer(log, building, since).sentences().has("The meter showed no lack of heat.")
  claim meters.is_sound_minute(log, building, minute)

  prove spells.status_at(log, building, minute) == :as_expected
}

pub fn Answer.text(self) -> Text { @sentences().join(" ") }

fn Visit.sentence(self) -> Text {
  so_far = if @trip.end is none { " so far" } else { "" }
  comes = clock.text(@comes)
  timing = match @arrival {
    :due(_, _) => "is due at {comes} if the flow holds"
    :here(none) => "has been there since {comes}"
    :here(some(clears)) =>
      "has been there since {comes}, and clears at {clock.text(clears)} if the flow holds"
    :passed(_, cleared) => "was there {comes}–{clock.text(cleared)}"
  }

  "Water from the {clock.text(@trip.start)} trip, about {degrees(@coldest)} at its "
    + "coldest{so_far}, {timing}."
}
