// The whole page, on days that are made by changing the invented one.
import test_tabs { BrowserTab, css, open_tab }
import ./clock { at }
import ./days
import ./reading_back { complain, complaint, open_at, scrub_to, tally }
import ./replay { Day }

with test_tabs

fn events_about(tab: BrowserTab, name: Str) -> List<Text> {
  tab.texts(css(".diary li:not(.call)")).filter(event => event.contains(name))
}

test "a call for the van outlasts a trip" with Day = days.stuck_library_rings() {
  set_time_limit(120s)
  tab = open_at(20, 0)
  tab.click("Trace Library")
  hidden = "Library read colder than it should, and the trip may be hiding that."
  for minute in 0..=52 {
    scrub_to(tab, 20, minute)
    expect tab.texts(css(".advice h2, tr.van .verdict, .station.van"))
      == ["Send the van to Library.", "Send the van", "Library"]
    for said in tab.texts(css(".advice p, .story")) {
      expect said.contains(hidden) == (minute >= 44)
      expect said.contains("° colder") == (minute < 44)
    }
  }

  scrub_to(tab, 20, 43)
  expect tab.has_text(css(".advice p"), "Library is 4.5° colder than it should be.")
  scrub_to(tab, 20, 53)
  expect tab.texts(css(".advice h2, .van")) == ["No building needs the van."]
}

test "the list of events and a caller's answer follow a call through a trip"
    with Day = days.stuck_library_rings() {
  tab = open_at(23, 59)
  expect events_about(tab, "Library") == [
    "20:53 Library no longer read colder than it should.",
    "20:00 Library read colder than it should.",
  ]
  expect tab.texts(css(".diary .call"))[1]
    == "20:45 Library called: “It’s cold.” A job for the van, called for since 20:00. "
      + "The trip may be hiding the fault. Water from the 20:20 trip, about 49.5° at its coldest, "
      + "has been there since 20:36, and clears at 20:53 if the flow holds."
}

test "a complaint tells of a held call, the trip that holds it and a high reading, in that order"
    with Day = days.stuck_library_reads_high_first() {
  tab = open_at(20, 45)
  complain(tab, :library, "19:45")
  expect complaint(tab) == [
    "library since 19:45",
    "A job for the van, called for since 20:00. The trip may be hiding the fault. Water from the "
      + "20:20 trip, about 49.5° at its coldest, has been there since 20:36, and clears at 20:53 "
      + "if the flow holds. The meter read high, so it may be out.",
    "19:45–19:50 As expected 83.3° at 19:45",
    "19:50–19:51 Reads high 120.0° at 19:50",
    "19:51–20:00 As expected 83.2° at 19:51",
    "20:00–now Van called for 50.0° at 20:00",
  ]
}

test "a silence ends a call, even in a trip" with Day = days.stuck_library_misses_a_minute() {
  tab = open_at(20, 47)
  expect tab.texts(css("#line-library .verdict, .van")) == ["Silent 1 min"]

  // Its last reading was 49.9°, against 49.5°.
  expect not tab.screen().contains("Its last reading, at 20:")
  scrub_to(tab, 20, 48)
  expect tab.texts(css("#line-library .verdict, .van")) == ["Cool from trip"]
}

test "a meter that reads high holds back the all-clear"
    with Day = days.Days { waiting: [1_200, 850, 849].map(days.library_at_noon) } {
  set_time_limit(120s)
  shown = css(".advice > *, #line-library .verdict")
  no_trip = "There’s no boiler trip in the pipes."
  for excess in ["38.1°", "3.1°"] {
    expect open_at(12, 0).texts(shown) == [
      "No reporting meter calls for the van.",
      "{no_trip} Library reads {excess} warmer than it should, so its meter may be out.",
      "Reads high",
    ]
  }

  expect open_at(12, 0).texts(shown) == ["No building needs the van.", no_trip, "As expected"]
}

test "the chart's scale stretches, so that a wild reading stays in its own half"
    with Day = days.Days { waiting: [1_200, -400].map(days.library_at_noon) } {
  set_time_limit(120s)

  // The building's half runs from y = 150 up to 95.
  for (labels, height) in [("40° 80° 120°", "95"), ("−40° 0° 40° 80°", "150")] {
    tab = open_at(12, 0)
    tab.click("Trace Library")
    expect tab.texts(css(".temperatures text")).join(" ") == "{labels} {labels}"
    expect tab.attribute(css(".crossing line"), "y2") == height
    expect tab.count(css(".temperatures text[y='{height}']")) == 1
  }
}

test "a meter that was last heard the evening before shows that reading and its age"
    with Day = days.ropewalk_last_heard(at(-1, 50)) {
  tab = open_at(0, 20)
  expect tab.texts(css("#line-ropewalk .measured, #line-ropewalk .verdict"))
    == ["was 80.0°", "Silent 30 min"]
  expect tab.has_text(css(".advice p"), "There’s been no reading from Ropewalk for 30 min.")
  expect events_about(tab, "Ropewalk") == ["00:00 The meter at Ropewalk was already silent."]
  tab.click("Trace Ropewalk")
  expect tab.texts(css(".trace h2, .story"))
    == ["Ropewalk", "This meter has sent nothing today, so there’s no reading to trace."]
}

test "a meter that was last heard at 23:59 falls silent at midnight"
    with Day = days.ropewalk_last_heard(at(-1, 59)) {
  tab = open_at(0, 0)
  expect tab.texts(css("#line-ropewalk .verdict")) == ["Silent 1 min"]
  scrub_to(tab, 1, 0)
  expect events_about(tab, "Ropewalk")
    == ["01:00 The meter at Ropewalk came back.", "00:00 The meter at Ropewalk fell silent."]
}

test "a call can be held all day" with Day = days.endless_trip() {
  set_time_limit(120s)
  tab = open_at(23, 59)

  // A silence has ended these two calls. The hotel's began again after its own.
  expect tab.texts(css("tr:not(.van) td.name")) == ["Almshouses", "Observatory"]
  answers = tab.texts(css(".diary .call small"))
  expect answers.size == 1_440
  expect answers.all(answer => answer.starts_with("A job for the van, called for since 00:00."))
}

test "a day with a spell for every minute is added up" with Day = days.flickering_library() {
  set_time_limit(120s)
  tab = open_at(23, 59)
  complain(tab, :library, "00:00")
  expect tab.count(css(".spells li")) == 1_440
  expect tab.texts(css(".tally")) == [
    "Short of heat for 8 h 00 min, from its own fault. Good heat for at least 33% of the time. "
      + "The other 8 h 00 min can’t be judged.",
  ]
}

test "one short reading before a trip makes all of the trip's minutes the building's own fault"
    with Day = days.one_short_reading() {
  tab = open_tab("/?at=21:00&complaint=library&since=20:00")
  expect complaint(tab)[1]
    == "The van was called for 20:35–20:53. Water from the 20:20 trip, about 49.5° at its coldest, "
      + "was there 20:36–20:53."
  expect tally(tab)
    == ["Short of heat for 18 min, from its own fault. Good heat for 70% of the time."]
}

test "a plant that runs cold without tripping counts as good heat"
    with Day = days.plant_runs_cold() {
  tab = open_tab("/?at=13:00&complaint=library&since=12:00")
  expect complaint(tab)[1..]
    == ["The meter showed no lack of heat.", "12:00–now As expected 39.8° at 12:00"]
  expect tally(tab) == ["Good heat for 100% of the time."]
}
