import ./clock { at }
import ./log { Entry }
import ./samples { from_midnight, steady }

type Stretch { minutes: Int where 1 <= it <= 60, thousands: Int where 2 <= it <= 12 }

expect [0, 100, 2_400].map(minutes => cooled(800, minutes)) == [800, 770, 425]

test "a journey adds up the flow of each minute on the way" {
  // By 01:00, the last 30 minutes have pumped 300,000 liters, and the 25 before them 50,000.
  slow = steady(5) + [Entry { flow: 2_000, supply: 600 }] + steady(24, flow: 2_000)
  log = from_midnight(slow + steady(31, flow: 10_000))
  expect journey(log, 350_000, at(1, 0))
    == Journey { left: at(0, 5), left_at: 600, boiler: :steady, arrived: at(1, 0), expected: 587 }
}

test "even at the slowest flow, the far end's water at midnight has a departure" {
  log = Log(steady(clock.midnight + 1, flow: 2_000))
  expect departure(log, network.far_end, clock.midnight) == 0
}

test "a forecast draws nearer when the flow rises, and not before" {
  day = from_midnight(steady(20) + steady(60, flow: 10_000))
  expect arrival(day.until(at(0, 19)), at(0, 0), 500_000) == at(1, 40)
  expect arrival(day.until(at(0, 20)), at(0, 0), 500_000) == at(1, 0)
  expect arrival(day.until(at(0, 20)), at(0, 0), 500_001) == at(1, 1)
  expect arrival(day, at(0, 0), 500_000) == at(1, 0)
}

test "departures match a pipe that's filled a thousand liters at a time" (
  first: Stretch,
  second: Stretch,
  third: Stretch,
  building: network.Building,
) {
  log = from_midnight(
    [first, second, third].flat_map(part => steady(part.minutes, flow: part.thousands * 1_000))
  )
  var pipe = Deque<Int>()
  for minute in 0..log.now() {
    for _ in 0..log.entries[minute].flow / 1_000 { pipe.push_back(minute) }
    while pipe.size > building.distance / 1_000 { _ = pipe.pop_front() }
  }

  expect pipe.pop_front() == departure(log, building.distance, log.now())
}
