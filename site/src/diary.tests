import ./advice
import ./board { Board }
import ./samples { from_midnight, library_reads, steady, tripped }

test "each change between warm, cold and silent is noted once, in the minute that it happens" {
  (warm, cold, silent) = (library_reads(794), library_reads(700), steady(1))
  log = from_midnight(warm + cold + cold + silent + silent + warm + silent + cold + warm + warm)
  others = Building.all.filter(building => building != :library).reversed()
  expect notes(log).map(note => "{clock.text(note.minute)} {note.happening.sentence()}")
    == [
      "00:08 Library no longer read colder than it should.",
      "00:07 Library read colder than it should.",
      "00:06 The meter at Library fell silent.",
      "00:05 The meter at Library came back.",
      "00:03 The meter at Library fell silent.",
      "00:01 Library read colder than it should.",
    ] + others.map(building => "00:00 The meter at {building.title} was already silent.")
}

test "a meter that's already cold or silent at midnight is noted then" {
  listed = notes(from_midnight(library_reads(700) + library_reads(700)))
  expect listed.has(Note { minute: clock.midnight, happening: :ran_cold(:library) })
  expect listed.has(Note { minute: clock.midnight, happening: :already_silent(:ropewalk) })
}

test "a building isn't said to have warmed up when a trip brings its water down to its reading" {
  log = from_midnight(tripped(5) + steady(12) + library_reads(496) + library_reads(496))
  expect notes(log)[0] == Note { minute: log.now() - 1, happening: :ran_cold(:library) }
}

test "a caller who has a trip's water is told so, even if their meter reads high" {
  var last = library_reads(540)
  last[0].call = Call { from: :library, words: "It’s lukewarm." }
  listed = notes(from_midnight(tripped(5) + steady(13) + last)).map(note => note.happening)
  reply = "Their water left at 00:00, in the trip. It would pass."
  expect listed.has(:called(:library, "It’s lukewarm.", reply))
}

// The Library's water should be at 79.4 degrees, or at 49.6 if it left in a trip.
type Scene { is_in_trip: Bool, reading: Int? }

fn any_scene() -> Scene {
  readings: List<Int?> = [none, 450, 496, 540, 763, 764, 830]
  Scene { is_in_trip: each(false, true), reading: readings[each(0..readings.size)] }
}

fn Scene.is_short(self) -> Bool {
  @reading is some(reading) and reading < (if @is_in_trip { 466 } else { 764 })
}

// What the operator would take each sentence to mean.
fn bears_out(said: Str, before: Scene, now: Scene) -> Bool {
  is_heard = now.reading is not none
  is_held = before.is_short() and now.is_in_trip and is_heard and not now.is_short()
  match said {
    "Library read colder than it should." => now.is_short()
    "Library no longer read colder than it should." =>
      before.is_short() and is_heard and not now.is_short() and not is_held
    "The meter at Library fell silent." => not is_heard
    "The meter at Library came back." => before.reading is none and is_heard
    "Their meter was silent, so the board couldn’t say." => not is_heard and not before.is_short()
    "Their water left at 00:01, in the trip. It would pass." =>
      now.is_in_trip and is_heard and not now.is_short() and not is_held
    "Their meter had read colder than it should, and the trip may have been hiding that. A job for the van." =>
      is_held
    "What left at 00:01 didn’t explain it. A job for the van." => now.is_short()
    "Their meter showed no lack of heat." => now.reading is some(reading) and reading >= 764
    else => said.starts_with(
      "Their meter was silent, so the board couldn’t say. Its last reading, at 00:18,"
    )
      and not is_heard
      and before.is_short()
  }
}

test "whatever happens from one minute to the next, the figures bear out the list's words" {
  (before, now) = (any_scene(), any_scene())
  plant = [before, now].flat_map(scene => if scene.is_in_trip { tripped(1) } else { steady(1) })
  var heard = [before, now].flat_map(scene => scene.reading.map(library_reads) else steady(1))
  heard[1].call = Call { from: :library, words: "Well?" }
  log = from_midnight(plant + steady(16) + heard)
  for note in notes(log).filter(note => note.minute == log.now()) {
    said = if note.happening is :called(_, _, reply) { reply } else { note.happening.sentence() }
    expect bears_out(said, before, now)
  }
}

test "a silent meter's last reading is recalled just when it's today's, and was short at the time" {
  (is_in_trip, short_by, silent_for) = (each(false, true), each(-40, 30, 31), each(1, 40))
  heard_at = clock.midnight + each(-1, 0, 50)
  var entries =
    steady(heard_at - 18) + (if is_in_trip { tripped(1) } else { steady(1) }) + steady(16)

  // The reading before the last is cold too, so that in a trip, its call is held.
  entries += library_reads(300) + library_reads((if is_in_trip { 496 } else { 794 }) - short_by)
  entries += steady(silent_for) + library_reads(794)
  called_at = heard_at + silent_for
  entries[called_at].call = Call { from: :library, words: "Well?" }
  log = Log(entries)

  history = if short_by == 31 and heard_at >= clock.midnight {
    " Its last reading, at {clock.text(heard_at)}, was 3.1° colder than it should have been."
  } else {
    ""
  }

  summary = advice.details(Board(log.until(called_at)))
  expect summary.has("There’s been no reading from Library for {silent_for} min.{history}")
  reply = "Their meter was silent, so the board couldn’t say.{history}"
  expect notes(log).has(Note { minute: called_at, happening: :called(:library, "Well?", reply) })
}
