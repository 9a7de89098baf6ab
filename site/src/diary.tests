import ./samples { from_midnight, library_reads, steady, tripped }

test "each change between warm, cold and silent is noted once, in the minute that it happens" {
  (warm, cold, silent) = (library_reads(794), library_reads(700), steady(1))
  log = from_midnight(warm + cold + cold + silent + silent + warm + silent + cold + warm + warm)
  others = Building.all.filter(building => building != :library).reversed()
  expect notes(log).map(note => "{clock.text(note.minute)} {note.happening.sentence()}")
    == [
      "00:08 Library warmed up again.",
      "00:07 Library read colder than it should.",
      "00:06 The meter at Library fell silent.",
      "00:05 The meter at Library came back.",
      "00:03 The meter at Library fell silent.",
      "00:01 Library read colder than it should.",
    ] + others.map(building => "00:00 The meter at {building.title} fell silent.")
}

test "a meter that's already cold or silent at midnight is noted then" {
  listed = notes(from_midnight(library_reads(700) + library_reads(700)))
  expect listed.has(Note { minute: clock.midnight, happening: :ran_cold(:library) })
  expect listed.has(Note { minute: clock.midnight, happening: :fell_silent(:ropewalk) })
}

test "a building isn't said to have warmed up when a trip brings its water down to its reading" {
  log = from_midnight(tripped(5) + steady(12) + library_reads(496) + library_reads(496))
  expect notes(log)[0].happening.sentence() == "Library no longer read colder than it should."
}

test "a caller who has a trip's water is told so, even if their meter reads high" {
  var last = library_reads(540)
  last[0].call = Call { from: :library, words: "It’s lukewarm." }
  expect notes(from_midnight(tripped(5) + steady(13) + last)).any(
    note => note.happening
      is :called(_, _, "Their water left at 00:00, in the trip. It would pass.")
  )
}
