import ./clock { at }
import ./samples { from_midnight, steady, tripped }

// The flow doubles at 00:30, and the boiler trips at 00:10 and again at 01:30.
fn two_trips() -> Log {
  from_midnight(
    steady(10) + tripped(10) + steady(10) + steady(60, flow: 10_000) + tripped(5) + steady(200)
  )
}

fn seen_at(minute: Int, distance: Distance) -> Arrival? {
  log = two_trips().until(minute)
  next_arrival(log, find(log), distance)
}

test "a trip isn't known before it starts, and nor is its end before it ends" {
  expect find(two_trips().until(at(0, 9))) == []
  expect find(two_trips().until(at(0, 19))) == [Trip { start: at(0, 10), end: none }]
  expect find(two_trips().until(at(0, 20))) == [Trip { start: at(0, 10), end: at(0, 20) }]
  expect seen_at(at(0, 9), 10_000) is none
  expect seen_at(at(0, 19), 10_000) == Arrival.here(none)
  expect seen_at(at(0, 20), 10_000) == Arrival.here(at(0, 22))
}

test "a trip is due, draws nearer, is here and has passed" {
  expect seen_at(at(0, 10), 300_000) == Arrival.due(at(1, 10), at(1, 10))
  expect seen_at(at(0, 49), 300_000) == Arrival.due(at(0, 50), at(1, 10))
  expect seen_at(at(0, 50), 300_000) == Arrival.here(at(0, 55))
  expect seen_at(at(0, 55), 300_000) == Arrival.passed(at(0, 50), at(0, 55))
}

test "with two trips in the pipes, each building is told of the next one to reach it" {
  expect seen_at(at(1, 30), 720_000) == Arrival.due(at(1, 34), at(2, 34))
  expect seen_at(at(1, 30), 300_000) == Arrival.due(at(2, 30), at(2, 30))
  expect seen_at(at(4, 0), 300_000) == Arrival.passed(at(2, 30), at(2, 35))
}

test "a slug grows from the plant, and then moves off" {
  slugs = [at(0, 14), at(0, 40)].map(minute => {
    log = two_trips().until(minute)
    find(log)[0].slug(log)
  })

  expect slugs == [Slug { back: 0, front: 20_000 }, Slug { back: 150_000, front: 200_000 }]
  expect slugs[1].between(160_000, 900_000) == Slug { back: 160_000, front: 200_000 }
  expect slugs[1].between(0, 150_000) is none
}
