// The invented day. This is the only module that knows what's really wrong in a building, or what's
// going to happen. It gives out nothing but a log, from which the board has to work things out.
import ./clock { DayMinute, at }
import ./log { Boiler, Entry, Log, PhoneCall, Tenths }
import ./network { Building }
import ./replay { Day }
import ./water

// Liters a minute. Demand is low overnight, and peaks at breakfast and again at supper.
const demand = [
  (at(-6, 0), 6_600), (at(-2, 0), 4_200), (at(0, 0), 3_200), (at(3, 0), 2_900), (at(5, 0), 3_000),
  (at(5, 30), 3_600), (at(6, 0), 4_700), (at(6, 30), 6_000), (at(7, 0), 6_900), (at(7, 45), 7_300),
  (at(9, 0), 6_400), (at(12, 0), 4_800), (at(14, 0), 4_600), (at(16, 0), 5_600), (at(18, 0), 6_800),
  (at(20, 0), 6_300), (at(22, 0), 4_200), (at(24, 0), 3_200),
]

const weather = [
  (at(-6, 0), -20), (at(0, 0), -60), (at(6, 30), -95), (at(9, 0), -70), (at(14, 0), -10),
  (at(17, 0), -35), (at(24, 0), -75),
]

type Outage { tripped: Int, relit: Int, steady: Int }

const outages = [
  Outage { tripped: at(4, 45), relit: at(5, 5), steady: at(5, 13) },
  Outage { tripped: at(20, 20), relit: at(20, 30), steady: at(20, 36) },
]

// A fault takes `grows_for` minutes to reach its full `loss`, and fades quickly once it's mended.
type Fault { building: Building, from: Int, grows_for: Int, loss: Tenths, mended: Int }

const faults = [
  // A valve sticks just before the morning's trip comes by.
  Fault { building: :hill_school, from: at(6, 5), grows_for: 20, loss: 140, mended: at(9, 10) },
  // A strainer clogs slowly through the afternoon.
  Fault { building: :ferry_hotel, from: at(12, 30), grows_for: 120, loss: 110, mended: at(16, 40) },
]

type Silence { building: Building, from: Int, until: Int }

const silences = [
  Silence { building: :almshouses, from: at(5, 8), until: at(8, 25) },
  // This one drops out in the middle of a fault.
  Silence { building: :ferry_hotel, from: at(14, 50), until: at(15, 35) },
  Silence { building: :observatory, from: at(21, 15), until: at(24, 0) },
]

const phone_calls = [
  (at(7, 0), PhoneCall { from: :heron_court, words: "The radiators have gone lukewarm." }),
  (at(7, 25), PhoneCall { from: :hill_school, words: "The classrooms won’t warm up." }),
  (
    at(7, 50),
    PhoneCall {
      from: :almshouses,
      words: "It was chilly at six. Is all well?",
      cold_since: at(6, 0),
    },
  ),
  (at(15, 10), PhoneCall { from: :ferry_hotel, words: "Guests are asking for blankets." }),
  (at(22, 15), PhoneCall { from: :beacon_flats, words: "The bath is running tepid." }),
]

pub data WinterDay {}

pub WinterDay is Day {
  fn entries(self) -> List<Entry> { whole_log().entries }
}

// The plant's side of the day comes first, since the meters read what it sent out.
fn whole_log() -> Log {
  plant = Log(List.filled_by(clock.last_minute + 1, minute => plant_entry(minute)))
  var entries = plant.entries
  for minute in clock.midnight..=clock.last_minute {
    for building in Building.all {
      if is_silent(building, minute) { continue }
      entries[minute].readings[building] = reading(plant, building, minute)
    }
  }

  for (minute, call) in phone_calls { entries[minute].phone_call = call }
  Log(entries)
}

fn plant_entry(minute: Int) -> Entry {
  outdoors = along(weather, minute)

  // The plant runs hotter as the weather gets colder.
  set_point = 800 - outdoors * 7 / 10
  supply = set_point - outages.sum(outage => outage.loss_at(minute))
  Entry { flow: along(demand, minute), supply, outdoors, boiler: boiler_at(minute) }
}

fn boiler_at(minute: Int) -> Boiler {
  for outage in outages {
    if outage.tripped <= minute < outage.relit { return :tripped }
    if outage.relit <= minute < outage.steady { return :recovering }
  }

  :steady
}

fn Outage.loss_at(self, minute: Int) -> Tenths {
  along([(@tripped - 1, 0), (@tripped + 3, 220), (@relit, 340), (@steady, 0)], minute)
}

fn Fault.loss_at(self, minute: Int) -> Tenths {
  along([(@from, 0), (@from + @grows_for, @loss), (@mended, @loss), (@mended + 10, 0)], minute)
}

fn reading(plant: Log, building: Building, minute: DayMinute) -> Tenths {
  lost = faults.sum(fault => if fault.building == building { fault.loss_at(minute) } else { 0 })
  water.journey(plant, building.distance, minute).expected - lost + meter_error(building, minute)
}

// Each meter is a little out, and wanders up and down at a pace of its own.
fn meter_error(building: Building, minute: Int) -> Tenths {
  offset = Int(building) * 7 % 9 - 4
  step = minute / (4 + Int(building) % 5) + Int(building) * 5
  offset + (step % 12 - 6).abs() - 3
}

fn is_silent(building: Building, minute: Int) -> Bool {
  silences.any(gap => gap.building == building and gap.from <= minute < gap.until)
}

// Reads a value off straight lines drawn through these points, which stay level past either end.
fn along(points: [(Int, Int)], minute: Int) -> Int {
  next = points.find_where(point => point.0 > minute) else return points[points.size - 1].1
  if next == 0 { return points[0].1 }
  (start, from) = points[next - 1]
  (end, to) = points[next]
  from + (to - from) * (minute - start) / (end - start)
}
