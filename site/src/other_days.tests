// The whole page, on days that are made by changing the invented one.
import test_tabs { BrowserTab, css, open_tab }
import ./clock { at }
import ./log { PhoneCall, Entry }
import ./network { Building }
import ./reading_back { complain, complaint, open_at, scrub_to, tally }
import ./replay { Day }
import ./samples { Days }
import ./winter_day { invented_day }

with test_tabs

fn events_about(tab: BrowserTab, name: Str) -> List<Text> {
  tab.texts(css(".diary li:not(.call)")).filter(event => event.contains(name))
}

// The evening's trip is at the Library from 20:36 through 20:52.
fn stuck_library() -> List<Entry> {
  var entries = invented_day()
  for minute in at(20, 0)..=at(20, 45) { entries[minute].readings[:library] = 500 }
  entries
}

fn stuck_library_calls() -> Days {
  var entries = stuck_library()
  entries[at(20, 45)].phone_call = PhoneCall { from: :library, words: "It’s cold." }
  Days { waiting: [entries] }
}

test "a call for the van outlasts a trip" with Day = stuck_library_calls() {
  set_time_limit(120s)
  tab = open_at(20, 0)
  tab.click("Trace Library")
  hidden = "Library read colder than it should, and the trip may be hiding that."
  for minute in 0..=52 {
    scrub_to(tab, 20, minute)
    expect tab.texts(css(".advice h2, tr.van .verdict, .station.van"))
      == ["Send the van to Library.", "Send the van", "Library"]
    for said in tab.texts(css(".advice p, .story")) {
      expect said.contains(hidden) == (minute >= 44)
      expect said.contains("° colder") == (minute < 44)
    }
  }

  scrub_to(tab, 20, 43)
  expect tab.has_text(css(".advice p"), "Library is 4.5° colder than it should be.")
  scrub_to(tab, 20, 53)
  expect tab.texts(css(".advice h2, .van")) == ["No building needs the van."]
}

test "the list of events and a caller's answer follow a call through a trip"
    with Day = stuck_library_calls() {
  tab = open_at(23, 59)
  expect events_about(tab, "Library") == [
    "20:53 Library no longer read colder than it should.",
    "20:00 Library read colder than it should.",
  ]
  expect tab.texts(css(".diary .call"))[1]
    == "20:45 Library called: “It’s cold.” A job for the van, called for since 20:00. "
      + "The trip may be hiding the fault. Water from the 20:20 trip, about 49.5° at its coldest, "
      + "has been there since 20:36, and clears at 20:53 if the flow holds."
}

fn stuck_library_reads_high_first() -> Days {
  var entries = stuck_library()
  entries[at(19, 50)].readings[:library] = 1_200
  Days { waiting: [entries] }
}

test "a complaint tells of a held call, the trip that holds it and a high reading, in that order"
    with Day = stuck_library_reads_high_first() {
  tab = open_at(20, 45)
  complain(tab, :library, "19:45")
  expect complaint(tab) == [
    "library since 19:45",
    "A job for the van, called for since 20:00. The trip may be hiding the fault. Water from the "
      + "20:20 trip, about 49.5° at its coldest, has been there since 20:36, and clears at 20:53 "
      + "if the flow holds. The meter read high, so it may be out.",
    "19:45–19:50 As expected 83.3° at 19:45",
    "19:50–19:51 Reads high 120.0° at 19:50",
    "19:51–20:00 As expected 83.2° at 19:51",
    "20:00–now Van called for 50.0° at 20:00",
  ]
}

fn stuck_library_misses_a_minute() -> Days {
  var entries = stuck_library()
  _ = entries[at(20, 47)].readings.swap_remove(:library)
  Days { waiting: [entries] }
}

test "a silence ends a call, even in a trip" with Day = stuck_library_misses_a_minute() {
  tab = open_at(20, 47)
  expect tab.texts(css("#line-library .verdict, .van")) == ["Silent 1 min"]

  // Its last reading was 49.9°, against 49.5°.
  expect not tab.screen().contains("Its last reading, at 20:")
  scrub_to(tab, 20, 48)
  expect tab.texts(css("#line-library .verdict, .van")) == ["Cool from trip"]
}

// It should be at 81.9°.
fn library_at_noon(temperature: Int) -> List<Entry> {
  var entries = invented_day()
  entries[at(12, 0)].readings[:library] = temperature
  entries
}

test "a meter that reads high holds back the all-clear"
    with Day = Days { waiting: [1_200, 850, 849].map(library_at_noon) } {
  set_time_limit(120s)
  shown = css(".advice > *, #line-library .verdict")
  no_trip = "There’s no boiler trip in the pipes."
  for excess in ["38.1°", "3.1°"] {
    expect open_at(12, 0).texts(shown) == [
      "No reporting meter calls for the van.",
      "{no_trip} Library reads {excess} warmer than it should, so its meter may be out.",
      "Reads high",
    ]
  }

  expect open_at(12, 0).texts(shown) == ["No building needs the van.", no_trip, "As expected"]
}

test "the chart's scale stretches, so that a wild reading stays in its own half"
    with Day = Days { waiting: [1_200, -400].map(library_at_noon) } {
  set_time_limit(120s)

  // The building's half runs from y = 150 up to 95.
  for (labels, height) in [("40° 80° 120°", "95"), ("−40° 0° 40° 80°", "150")] {
    tab = open_at(12, 0)
    tab.click("Trace Library")
    expect tab.texts(css(".temperatures text")).join(" ") == "{labels} {labels}"
    expect tab.attribute(css(".crossing line"), "y2") == height
    expect tab.count(css(".temperatures text[y='{height}']")) == 1
  }
}

// It reads 80.0° in this minute of the evening before, and then nothing until 01:00.
fn ropewalk_last_heard(last: Int) -> Days {
  var entries = invented_day()
  entries[last].readings[:ropewalk] = 800
  for minute in at(0, 0)..at(1, 0) { _ = entries[minute].readings.swap_remove(:ropewalk) }
  Days { waiting: [entries] }
}

test "a meter that was last heard the evening before shows that reading and its age"
    with Day = ropewalk_last_heard(at(-1, 50)) {
  tab = open_at(0, 20)
  expect tab.texts(css("#line-ropewalk .measured, #line-ropewalk .verdict"))
    == ["was 80.0°", "Silent 30 min"]
  expect tab.has_text(css(".advice p"), "There’s been no reading from Ropewalk for 30 min.")
  expect events_about(tab, "Ropewalk") == ["00:00 The meter at Ropewalk was already silent."]
  tab.click("Trace Ropewalk")
  expect tab.texts(css(".trace h2, .story"))
    == ["Ropewalk", "This meter has sent nothing today, so there’s no reading to trace."]
}

test "a meter that was last heard at 23:59 falls silent at midnight"
    with Day = ropewalk_last_heard(at(-1, 59)) {
  tab = open_at(0, 0)
  expect tab.texts(css("#line-ropewalk .verdict")) == ["Silent 1 min"]
  scrub_to(tab, 1, 0)
  expect events_about(tab, "Ropewalk")
    == ["01:00 The meter at Ropewalk came back.", "00:00 The meter at Ropewalk fell silent."]
}

// Every building is short at midnight, in a trip that never ends, and one calls in every minute.
fn endless_trip() -> Days {
  var entries = invented_day()
  for edit entry in entries {
    entry.boiler = :tripped
    entry.phone_call = PhoneCall { from: :library, words: "Well?" }
  }

  for building in Building.all { entries[clock.midnight].readings[building] = 300 }
  Days { waiting: [entries] }
}

test "a call can be held all day" with Day = endless_trip() {
  set_time_limit(120s)
  tab = open_at(23, 59)

  // A silence has ended these two calls. The hotel's began again after its own.
  expect tab.texts(css("tr:not(.van) td.name")) == ["Almshouses", "Observatory"]
  answers = tab.texts(css(".diary .call small"))
  expect answers.size == 1_440
  expect answers.all(answer => answer.starts_with("A job for the van, called for since 00:00."))
}

// The boiler never trips, and the Library's meter goes from sound to short to silent, round and
// round.
fn flickering_library() -> Days {
  var entries = invented_day()
  for edit entry in entries { entry.boiler = :steady }
  for minute in clock.midnight..=clock.last_minute by 3 {
    entries[minute + 1].readings[:library] = 300
    _ = entries[minute + 2].readings.swap_remove(:library)
  }

  Days { waiting: [entries] }
}

test "a day with a spell for every minute is added up" with Day = flickering_library() {
  set_time_limit(120s)
  tab = open_at(23, 59)
  complain(tab, :library, "00:00")
  expect tab.count(css(".spells li")) == 1_440
  expect tab.texts(css(".tally")) == [
    "Short of heat for 8 h 00 min, from its own fault. Good heat for at least 33% of the time. "
      + "The other 8 h 00 min can’t be judged.",
  ]
}

// The evening's trip gets there a minute later.
fn one_short_reading() -> Days {
  var entries = invented_day()
  entries[at(20, 35)].readings[:library] = 700
  Days { waiting: [entries] }
}

test "one short reading before a trip makes all of the trip's minutes the building's own fault"
    with Day = one_short_reading() {
  tab = open_tab("/?at=21:00&complaint=library&since=20:00")
  expect complaint(tab)[1]
    == "The van was called for 20:35–20:53. Water from the 20:20 trip, about 49.5° at its coldest, "
      + "was there 20:36–20:53."
  expect tally(tab)
    == ["Short of heat for 18 min, from its own fault. Good heat for 70% of the time."]
}

// The boiler stays steady, but sends out 40.0°, and the Library reads just what that should give.
fn plant_runs_cold() -> Days {
  var entries = invented_day()
  for minute in at(11, 0)..=at(13, 0) { entries[minute].supply = 400 }
  for minute in at(12, 0)..=at(13, 0) { entries[minute].readings[:library] = 398 }
  Days { waiting: [entries] }
}

test "a plant that runs cold without tripping counts as good heat" with Day = plant_runs_cold() {
  tab = open_tab("/?at=13:00&complaint=library&since=12:00")
  expect complaint(tab)[1..]
    == ["The meter showed no lack of heat.", "12:00–now As expected 39.8° at 12:00"]
  expect tally(tab) == ["Good heat for 100% of the time."]
}
