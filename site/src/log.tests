import ./samples { from_midnight, steady }

test "the running total counts each minute's flow once that minute is over" {
  log = from_midnight(steady(3, flow: 7_000))
  expect log.pumped[clock.midnight..] == [1_800_000, 1_807_000, 1_814_000]
}

test "a log that's cut short is the log that had been written by then" {
  log = from_midnight(steady(10) + steady(10, flow: 9_000))
  expect log.until(clock.at(0, 10)) == from_midnight(steady(10) + steady(1, flow: 9_000))
}
