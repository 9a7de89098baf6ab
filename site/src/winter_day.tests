import test_tabs { css, open_tab }
import ./days { Days, with_another_future }
import ./meters
import ./reading_back { appearance }

// The day is private, so that no view can reach it. Other tests get it from here.
pub fn invented_day() -> List<Entry> { whole_log().entries }

expect [0, 10, 15, 20, 99].map(minute => along([(10, 100), (20, 50)], minute))
  == [100, 100, 75, 50, 50]

test "the caller at seven has the water that left at five, in the middle of the trip" {
  day = whole_log()
  expect day.entries[at(7, 0)].phone_call?.from == Building.heron_court
  expect water.departure(day, Building.heron_court.distance, at(7, 0)) == at(5, 0)
  expect day.entries[at(5, 0)].boiler == :tripped
}

test "all day long, the van is called for the two real faults and for nothing else" {
  set_time_limit(120s)
  day = whole_log()
  for building in Building.all {
    for minute in clock.midnight..=clock.last_minute {
      lost = faults.filter(fault => fault.building == building).sum(fault => fault.loss_at(minute))
      needs_van = meters.meter(day, building, minute).needs_van()
      if lost == 0 or is_silent(building, minute) {
        expect not needs_van
      } else if lost >= 40 {
        expect needs_van
      }
    }
  }
}

// Minutes at which a look ahead would be tempting, each with a building to trace.
const forks = [
  (at(4, 44), Building.town_baths),    // The boiler is about to trip.
  (at(5, 10), Building.almshouses),    // Nobody knows when the trip or the silence will end.
  (at(6, 30), Building.hill_school),   // The flow is rising, with the trip still due further out.
  (at(15, 34), Building.ferry_hotel),  // A silent meter is about to come back cold.
]

fn forked_days() -> Days {
  Days { waiting: forks.flat_map(((now, _)) => [invented_day(), with_another_future(now)]) }
}

test "the page is the same whatever comes later, even once that has been seen"
    with test_tabs, Day = forked_days() {
  set_time_limit(120s)
  for (now, traced) in forks {
    address = "/?at={clock.text(now)}"
    (real, other) = (open_tab(address), open_tab(address))
    expect appearance(other) == appearance(real)

    for tab in [real, other] { tab.press("right") }
    expect appearance(other) != appearance(real)

    for tab in [real, other] {
      tab.press("left")
      tab.click("Trace {traced.title}")
    }

    expect appearance(other) == appearance(real)
    for tab in [real, other] { tab.click("Take a complaint") }
    expect appearance(other) == appearance(real)
    for tab in [real, other] { tab.click(css(".spells li:first-child button")) }
    expect appearance(other) == appearance(real)
    for tab in [real, other] { tab.close() }
  }
}
