import ./board { Board }
import ./clock { at }
import ./log { Entry }
import ./samples { from_midnight, library_reads, steady, tripped }
import ./winter_day { invented_day }
import ./words

fn listed(log: Log, building: Building, since: DayMinute) -> List<Text> {
  find(log, building, since).map(spell => {
    coldest = spell.coldest.map(it => ", {it.temperature} at {clock.text(it.minute)}") else ""
    "{clock.text(spell.start)}–{clock.text(spell.end)} {words.spell_label(spell.status)}{coldest}"
  })
}

// The trip's water is at the Library from 00:18 through 00:22.
fn every_status() -> List<Entry> {
  tripped(5)
    + steady(8)
    + [794, 790, 790, 830, 700, 496].flat_map(library_reads)
    + steady(2)
    + [496, 490].flat_map(library_reads)
    + steady(1)
}

test "each status has its own spell, with its coldest reading and the earliest on a tie" {
  expect listed(from_midnight(every_status()), :library, clock.midnight) == [
    "00:00–00:13 Silent",
    "00:13–00:16 As expected, 790 at 00:14",
    "00:16–00:17 Reads high, 830 at 00:16",
    "00:17–00:19 Van called for, 496 at 00:18",
    "00:19–00:21 Silent, in a trip’s water",
    "00:21–00:23 Cool from trip, 490 at 00:22",
    "00:23–00:24 Silent",
  ]
}

test "the first spell starts with the complaint, and takes no reading from before it" {
  log = from_midnight(every_status()).until(at(0, 15))
  expect listed(log, :library, at(0, 15)) == ["00:15–00:16 As expected, 790 at 00:15"]
}

test "a call that was made before the complaint's first minute is still held in it" {
  log = from_midnight(every_status()).until(at(0, 18))
  expect listed(log, :library, at(0, 18)) == ["00:18–00:19 Van called for, 496 at 00:18"]
}

test "all day long, each minute is in one spell, which says what the building's line said then" {
  set_time_limit(120s)
  day = Log(invented_day())
  found = Building.all.map(building => find(day, building, clock.midnight))
  for minute in clock.midnight..=clock.last_minute {
    for line in Board(day.until(minute)).lines {
      said = match words.line_label(line.meter, minute) {
        "Send the van" => "Van called for"
        shown if not shown.starts_with("Silent") => shown
        _ if line.arrival is some(:here(_)) => "Silent, in a trip’s water"
        else => "Silent"
      }

      covering = found[Int(line.building)].filter(spell => spell.start <= minute < spell.end)
      expect covering.map(spell => words.spell_label(spell.status)) == [said]
    }
  }
}
