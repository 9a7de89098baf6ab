// A complaint's minutes, added up by whether the building had its heat and who pays if it didn't.
import ./clock { DayMinute, span }
import ./log { Log }
import ./meters
import ./network { Building }
import ./spells { Spell, Status, status_at }

// `unjudged` has the minutes in which the meter was silent or read high. Those show neither a lack
// of heat nor good heat.
pub type Tally { own_fault: Size = 0, trip: Size = 0, good: Size = 0, unjudged: Size = 0 }

spec fn length_of(found: [Spell], status: Status) -> Int {
  found.sum(spell => if spell.status == status { spell.end - spell.start } else { 0 })
}

pub fn Tally.new(found: [Spell]) -> Tally {
  claim result.adds_up(found)

  var tally = Tally {}
  for spell in found {
    minutes = spell.end - spell.start
    match spell.status {
      :van_called_for => tally.own_fault += minutes
      :cool_from_trip => tally.trip += minutes
      :as_expected => tally.good += minutes
      :reads_high | :silent | :silent_in_trip => tally.unjudged += minutes
    }
  }

  tally
}

spec fn Tally.adds_up(self, found: [Spell]) -> Bool {
  @own_fault == length_of(found, :van_called_for)
    and @trip == length_of(found, :cool_from_trip)
    and @good == length_of(found, :as_expected)
    and @unjudged
      == length_of(found, :reads_high)
        + length_of(found, :silent)
        + length_of(found, :silent_in_trip)
}

fn Tally.minutes(self) -> Int { @own_fault + @trip + @good + @unjudged }

// It's rounded down, so that a single bad minute in a day keeps it under 100.
fn Tally.good_percent(self) -> Int {
  require @minutes() > 0
  claim result * @minutes() <= @good * 100 < (result + 1) * @minutes()
  claim (result == 100) == (@good == @minutes())

  @good * 100 / @minutes()
}

fn Tally.shortage(self) -> Text? {
  short = "Short of heat for {span(@own_fault + @trip)}"
  match (@own_fault, @trip) {
    (0, 0) => none
    (_, 0) => "{short}, from its own fault."
    (0, _) => "{short}, from a trip."
    else => "{short}: {span(@own_fault)} from its own fault, and {span(@trip)} from a trip."
  }
}

// What's said of the minutes that weren't short of heat.
fn Tally.good_and_unjudged(self) -> Text {
  claim (result == "Good heat for 100% of the time.") == (@good == @minutes())

  if @unjudged == 0 { return "Good heat for {@good_percent()}% of the time." }
  if @unjudged == @minutes() { return "None of that time can be judged." }

  unknown = "The other {span(@unjudged)} can’t be judged."
  if @good == 0 { return unknown }
  "Good heat for at least {@good_percent()}% of the time. {unknown}"
}

pub fn Tally.text(self) -> Text {
  shortage = @shortage() else return @good_and_unjudged()
  "{shortage} {@good_and_unjudged()}"
}

// How many of the minutes in `from..to` had this status, going by the log a minute at a time.
spec fn minutes_with(
  log: Log,
  building: Building,
  from: DayMinute,
  to: Int,
  status: Status,
) -> Int {
  require to <= log.end()
  claim 0 <= result <= max(to - from, 0)
  claim if result == to - from {
    every minute in from..to { status_at(log, building, minute) == status }
  }

  if to <= from { return 0 }
  minutes_with(log, building, from, to - 1, status)
    + (if status_at(log, building, to - 1) == status { 1 } else { 0 })
}

// Each of the complaint's minutes is counted once, under its own status, and no other is.
pub proof fn each_minute_is_counted_once(
  log: Log,
  building: Building,
  since: DayMinute,
  found: [Spell],
  tally: Tally,
) {
  require since <= log.now() and spells.are_all_spells(log, building, since, found)
  require Tally(found) == tally

  spec end = log.end()
  claim tally.own_fault == minutes_with(log, building, since, end, :van_called_for)
  claim tally.trip == minutes_with(log, building, since, end, :cool_from_trip)
  claim tally.good == minutes_with(log, building, since, end, :as_expected)
  claim tally.own_fault + tally.trip + tally.good + tally.unjudged == end - since

  prove every status: Status {
    length_of(found, status) == minutes_with(log, building, since, end, status)
  } by {
    spells_add_up(log, building, since, found, found.size, status)
  }

  each_minute_has_one_status(log, building, since, end)
}

// The share is never 100% unless every one of those minutes was sound.
pub proof fn no_shortage_is_rounded_away(
  log: Log,
  building: Building,
  since: DayMinute,
  found: [Spell],
  minute: DayMinute,
) {
  require since <= minute <= log.now() and spells.are_all_spells(log, building, since, found)
  require Tally(found).good_percent() >= 100
  claim meters.is_sound_minute(log, building, minute)

  each_minute_is_counted_once(log, building, since, found, Tally(found))
  prove status_at(log, building, minute) == :as_expected
}

proof fn spells_add_up(
  log: Log,
  building: Building,
  since: DayMinute,
  found: [Spell],
  done: Int,
  status: Status,
) {
  require since <= log.now() and spells.are_all_spells(log, building, since, found)
  require 1 <= done <= found.size
  claim length_of(found[..done], status)
    == minutes_with(log, building, since, found[done - 1].end, status)

  if done > 1 { spells_add_up(log, building, since, found, done - 1, status) }
  spell_adds_its_minutes(log, building, since, found[done - 1], found[done - 1].end, status)
}

proof fn spell_adds_its_minutes(
  log: Log,
  building: Building,
  since: DayMinute,
  spell: Spell,
  to: Int,
  status: Status,
) {
  require spells.is_true(log, building, spell) and since <= spell.start <= to <= spell.end
  claim minutes_with(log, building, since, to, status)
    == minutes_with(log, building, since, spell.start, status)
      + (if spell.status == status { to - spell.start } else { 0 })

  if to > spell.start {
    spell_adds_its_minutes(log, building, since, spell, to - 1, status)
  }
}

proof fn each_minute_has_one_status(log: Log, building: Building, from: DayMinute, to: Int) {
  require from <= to <= log.end()
  claim Status.all.sum(status => minutes_with(log, building, from, to, status)) == to - from

  if to > from { each_minute_has_one_status(log, building, from, to - 1) }
}
