import ./meters

// The day is private, so that no view can reach it. Other tests get it from here.
pub fn invented_day() -> List<Entry> { whole_log().entries }

expect [0, 10, 15, 20, 99].map(minute => along([(10, 100), (20, 50)], minute))
  == [100, 100, 75, 50, 50]

test "the caller at seven has the water that left at five, in the middle of the trip" {
  day = whole_log()
  expect day.entries[at(7, 0)].phone_call?.from == Building.heron_court
  expect water.departure(day, Building.heron_court.distance, at(7, 0)) == at(5, 0)
  expect day.entries[at(5, 0)].boiler == :tripped
}

test "all day long, the van is called for the two real faults and for nothing else" {
  set_time_limit(120s)
  day = whole_log()
  for building in Building.all {
    for minute in clock.midnight..=clock.last_minute {
      lost = faults.filter(fault => fault.building == building).sum(fault => fault.loss_at(minute))
      needs_van = meters.meter(day, building, minute).needs_van()
      if lost == 0 or is_silent(building, minute) {
        expect not needs_van
      } else if lost >= 40 {
        expect needs_van
      }
    }
  }
}
