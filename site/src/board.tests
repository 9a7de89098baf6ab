import ./clock { at }
import ./samples { from_midnight, steady, tripped }

// The flow is always 5,000, so a building is a minute further for each 5,000 liters.
test "with two trips in the pipes, each line has its own building's arrival" {
  board = Board(from_midnight(tripped(10) + steady(30) + tripped(5) + steady(16)))
  expect board.now == at(1, 0)
  expect board.lines[..7].filter_map(line => line.arrival) == [
    Arrival.passed(at(0, 49), at(0, 54)),
    :here(at(1, 3)),
    :due(at(1, 6), at(1, 6)),
    :due(at(1, 15), at(1, 15)),
    :due(at(1, 23), at(1, 23)),
    :here(at(1, 2)),
    :due(at(1, 1), at(1, 1)),
  ]
}
