import ./log { Entry }
import ./samples { from_midnight, library_reads, steady, tripped }

fn library_after(entries: List<Entry>) -> Meter {
  log = from_midnight(entries)
  meter(log, :library, log.now())
}

test "a reading may be three degrees out either way, and no more" {
  expect library_after(library_reads(763)) is :reporting(_, :cold_by_itself)
  expect library_after(library_reads(764)) is :reporting(_, :as_expected)
  expect library_after(library_reads(824)) is :reporting(_, :as_expected)
  expect library_after(library_reads(825)) is :reporting(_, :too_warm)
}

test "a trip explains a cold reading only while its water is there" {
  expect library_after(tripped(5) + steady(12) + library_reads(496)).needs_van()
  expect library_after(tripped(5) + steady(13) + library_reads(496))
    is :reporting(_, :cooled_by_trip)
  expect library_after(tripped(5) + steady(17) + library_reads(496))
    is :reporting(_, :cooled_by_trip)
  expect library_after(tripped(5) + steady(18) + library_reads(496)).needs_van()
}

test "a trip doesn't hide a building's own fault" {
  expect library_after(tripped(5) + steady(13) + library_reads(450)).needs_van()
}

test "a trip holds a call whatever the meter reads, until the first reading of steady water" {
  in_trip = List.filled(5, each(466, 496, 794, 1_200)).flat_map(library_reads)
  held = tripped(5) + steady(12) + library_reads(700) + in_trip
  expect library_after(held) is :reporting(_, :call_held)
  expect library_after(held + library_reads(794)) is :reporting(_, :as_expected)
}

test "a call that begins in a trip is held too" {
  expect library_after(tripped(5) + steady(13) + [496, 450, 496, 496].flat_map(library_reads))
    is :reporting(_, :call_held)
}

test "the evening before isn't judged, so no call is held over from it" {
  log = Log(tripped(clock.midnight - 1) + library_reads(300) + library_reads(496))
  expect meter(log, :library, clock.midnight) is :reporting(_, :cooled_by_trip)
}

test "a silent meter keeps its last reading and loses its verdict" {
  temperature = each(400, 794)
  expect library_after(library_reads(790) + library_reads(temperature) + steady(each(1, 90)))
    == :silent(Reading { minute: clock.at(0, 1), temperature })
}

expect library_after(steady(30)) == :silent(none)

test "a reading from any minute of the evening before is kept, and is never judged" {
  minute = each(0, 100, clock.midnight - 1)
  log = Log(steady(minute) + library_reads(400) + steady(clock.midnight + 30 - minute))
  expect meter(log, :library, log.now()) == :silent(Reading { minute, temperature: 400 })
}
