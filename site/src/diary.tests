import ./advice
import ./board { Board }
import ./samples { from_midnight, library_reads, steady, tripped }

test "each change between warm, cold and silent is noted once, in the minute that it happens" {
  (warm, cold, silent) = (library_reads(794), library_reads(700), steady(1))
  log = from_midnight(warm + cold + cold + silent + silent + warm + silent + cold + warm + warm)
  others = Building.all.filter(building => building != :library).reversed()
  expect notes(log).map(note => "{clock.text(note.minute)} {note.happening.sentence()}")
    == [
      "00:08 Library no longer read colder than it should.",
      "00:07 Library read colder than it should.",
      "00:06 The meter at Library fell silent.",
      "00:05 The meter at Library came back.",
      "00:03 The meter at Library fell silent.",
      "00:01 Library read colder than it should.",
    ] + others.map(building => "00:00 The meter at {building.title} was already silent.")
}

test "a meter that's already cold or silent at midnight is noted then" {
  listed = notes(from_midnight(library_reads(700) + library_reads(700)))
  expect listed.has(Note { minute: clock.midnight, happening: :ran_cold(:library) })
  expect listed.has(Note { minute: clock.midnight, happening: :already_silent(:ropewalk) })
}

test "a building isn't said to have warmed up when a trip brings its water down to its reading" {
  log = from_midnight(tripped(5) + steady(12) + library_reads(496) + library_reads(496))
  expect notes(log)[0] == Note { minute: log.now() - 1, happening: :ran_cold(:library) }
}

test "a caller who has a trip's water is told so, even if their meter reads high" {
  var last = library_reads(540)
  call = PhoneCall { from: :library, words: "It’s lukewarm.", cold_since: clock.at(0, 18) }
  last[0].phone_call = call
  listed = notes(from_midnight(tripped(5) + steady(13) + last)).map(note => note.happening)
  reply = "Water from the 00:00 trip, about 49.6° at its coldest, has been there since 00:18, and "
    + "clears at 00:23 if the flow holds. The meter read high, so it may be out."
  expect listed.has(:phoned(call, reply))
}

test "a caller who names no time is answered for an hour, and one may name a time that's to come" {
  var entries = library_reads(700) + List.filled(62, 794).flat_map(library_reads)
  for minute in [60, 61] {
    entries[minute].phone_call = PhoneCall { from: :library, words: "Well?" }
  }

  entries[62].phone_call = PhoneCall { from: :library, words: "Well?", cold_since: clock.at(1, 3) }
  replies = notes(from_midnight(entries + library_reads(794)))
    .reversed()
    .filter_map(note => if note.happening is :phoned(_, reply) { reply } else { none })
  expect replies == [
    "The van was called for 00:00–00:01.",
    "The meter showed no lack of heat.",
    "01:03 hasn’t come yet.",
  ]
}

// The Library's water should be at 79.4 degrees, or at 49.6 if it left in a trip.
type Scene { is_in_trip: Bool, reading: Int? }

fn any_scene() -> Scene {
  readings: List<Int?> = [none, 450, 496, 540, 763, 764, 830]
  Scene { is_in_trip: each(false, true), reading: readings[each(0..readings.size)] }
}

fn Scene.is_short(self) -> Bool {
  @reading is some(reading) and reading < (if @is_in_trip { 466 } else { 764 })
}

fn Scene.is_high(self) -> Bool {
  @reading is some(reading) and reading > (if @is_in_trip { 526 } else { 824 })
}

fn Scene.is_as_expected(self) -> Bool {
  @reading is not none and not (@is_in_trip or @is_short() or @is_high())
}

// What the operator would take each sentence to mean.
fn bears_out(said: Str, before: Scene, now: Scene) -> Bool {
  is_heard = now.reading is not none
  is_held = before.is_short() and now.is_in_trip and is_heard and not now.is_short()
  match said {
    "Library read colder than it should." => now.is_short()
    "Library no longer read colder than it should." =>
      before.is_short() and is_heard and not now.is_short() and not is_held
    "The meter at Library fell silent." => not is_heard
    "The meter at Library came back." => before.reading is none and is_heard
    "A job for the van, called for since 00:18." =>
      is_held or (before.is_short() and now.is_short())
    "A job for the van, called for since 00:19." => now.is_short() and not before.is_short()
    "The trip may be hiding the fault." => is_held
    "The van was called for 00:18–00:19." =>
      before.is_short() and not now.is_short() and not is_held
    "The meter read high, so it may be out." => before.is_high() or (now.is_high() and not is_held)
    "The meter was silent for some of that time, so a fault can’t be ruled out." =>
      is_heard == (before.reading is none)
    "The meter was silent for all of that time, so a fault can’t be ruled out." =>
      not is_heard and before.reading is none
    "The meter showed no lack of heat." => before.is_as_expected() and now.is_as_expected()
    _ if said.starts_with("Water from the 00:00 trip,") =>
      before.is_in_trip and said.contains("has been there since 00:18") == now.is_in_trip
    _ if said.starts_with("Water from the 00:01 trip,") => now.is_in_trip and not before.is_in_trip
    else => said.starts_with("Its last reading, at 00:18,") and not is_heard and before.is_short()
  }
}

test "whatever happens from one minute to the next, the figures bear out the list's words" {
  (before, now) = (any_scene(), any_scene())
  plant = [before, now].flat_map(scene => if scene.is_in_trip { tripped(1) } else { steady(1) })
  var heard = [before, now].flat_map(scene => scene.reading.map(library_reads) else steady(1))
  heard[1].phone_call = PhoneCall { from: :library, words: "Well?", cold_since: clock.at(0, 18) }
  log = from_midnight(plant + steady(16) + heard)
  for note in notes(log).filter(note => note.minute == log.now()) {
    said = if note.happening is :phoned(_, reply) { reply } else { note.happening.sentence() }
    for sentence in said.replace(". ", ".\n").lines() { expect bears_out(sentence, before, now) }
  }
}

test "a silent meter's last reading is recalled just when it's today's, and was short at the time" {
  (is_in_trip, short_by, silent_for) = (each(false, true), each(-40, 30, 31), each(1, 40))
  heard_at = clock.midnight + each(-1, 0, 50)
  var entries =
    steady(heard_at - 18) + (if is_in_trip { tripped(1) } else { steady(1) }) + steady(16)

  // The reading before the last is cold too, so that in a trip, its call is held.
  entries += library_reads(300) + library_reads((if is_in_trip { 496 } else { 794 }) - short_by)
  entries += steady(silent_for) + library_reads(794)
  called_at = heard_at + silent_for
  call = PhoneCall { from: :library, words: "Well?", cold_since: clock.within_day(called_at) }
  entries[called_at].phone_call = call
  log = Log(entries)

  history = if short_by == 31 and heard_at >= clock.midnight {
    " Its last reading, at {clock.text(heard_at)}, was 3.1° colder than it should have been."
  } else {
    ""
  }

  summary = advice.details(Board(log.until(called_at)))
  expect summary.has("There’s been no reading from Library for {silent_for} min.{history}")
  reply = "The meter was silent for all of that time, so a fault can’t be ruled out.{history}"
  expect notes(log).has(Note { minute: called_at, happening: :phoned(call, reply) })
}
