// The whole page, while a trip holds a call for the van.
import test_tabs { css, open_tab }
import ./days
import ./reading_back { complain, complaint, events_about, open_at, scrub_to, tally }
import ./replay { Day }

with test_tabs

test "a call for the van outlasts a trip" with Day = days.stuck_library_rings() {
  set_time_limit(120s)
  tab = open_at(20, 0)
  tab.click("Trace Library")
  hidden = "Library read colder than it should, and the trip may be hiding that."
  for minute in 0..=52 {
    scrub_to(tab, 20, minute)
    expect tab.texts(css(".advice h2, tr.van .verdict, .station.van"))
      == ["Send the van to Library.", "Send the van", "Library"]
    for said in tab.texts(css(".advice p, .story")) {
      expect said.contains(hidden) == (minute >= 44)
      expect said.contains("° colder") == (minute < 44)
    }
  }

  scrub_to(tab, 20, 43)
  expect tab.has_text(css(".advice p"), "Library is 4.5° colder than it should be.")
  scrub_to(tab, 20, 53)
  expect tab.texts(css(".advice h2, .van")) == ["No building needs the van."]
}

test "the list of events and a caller's answer follow a call through a trip"
    with Day = days.stuck_library_rings() {
  tab = open_at(23, 59)
  expect events_about(tab, :library) == [
    "20:53 Library no longer read colder than it should.",
    "20:00 Library read colder than it should.",
  ]
  expect tab.texts(css(".diary .call"))[1]
    == "20:45 Library called: “It’s cold.” A job for the van, called for since 20:00. "
      + "The trip may be hiding the fault. Water from the 20:20 trip, about 49.5° at its coldest, "
      + "has been there since 20:36, and clears at 20:53 if the flow holds."
}

test "a complaint tells of a held call, the trip that holds it and a high reading, in that order"
    with Day = days.stuck_library_reads_high_first() {
  tab = open_at(20, 45)
  complain(tab, :library, "19:45")
  expect complaint(tab) == [
    "library since 19:45",
    "A job for the van, called for since 20:00. The trip may be hiding the fault. Water from the "
      + "20:20 trip, about 49.5° at its coldest, has been there since 20:36, and clears at 20:53 "
      + "if the flow holds. The meter read high, so it may be out.",
    "19:45–19:50 As expected 83.3° at 19:45",
    "19:50–19:51 Reads high 120.0° at 19:50",
    "19:51–20:00 As expected 83.2° at 19:51",
    "20:00–now Van called for 50.0° at 20:00",
  ]
}

test "a silence ends a call, even in a trip" with Day = days.stuck_library_misses_a_minute() {
  tab = open_at(20, 47)
  expect tab.texts(css("#line-library .verdict, .van")) == ["Silent 1 min"]

  // Its last reading was 49.9°, against 49.5°.
  expect not tab.screen().contains("Its last reading, at 20:")
  scrub_to(tab, 20, 48)
  expect tab.texts(css("#line-library .verdict, .van")) == ["Cool from trip"]
}

test "one short reading before a trip makes all of the trip's minutes the building's own fault"
    with Day = days.one_short_reading() {
  tab = open_tab("/?at=21:00&complaint=library&since=20:00")
  expect complaint(tab)[1]
    == "The van was called for 20:35–20:53. Water from the 20:20 trip, about 49.5° at its coldest, "
      + "was there 20:36–20:53."
  expect tally(tab)
    == ["Short of heat for 18 min, from its own fault. Good heat for 70% of the time."]
}
