import test_tabs { css, open_tab, wait }
import ./days
import ./reading_back { complain, complaint, open_at, scrub_to, tally, time }
import ./replay { Day }

with test_tabs

test "a complaint opens on the traced building since an hour ago, and follows the clock" {
  tab = open_tab("/?at=07:00&trace=heron_court")
  tab.click("Take a complaint")
  water = "Water from the 04:45 trip, about 49.7° at its coldest,"
  expect complaint(tab) == [
    "heron_court since 06:00",
    "{water} has been there since 06:54, and clears at 07:06 if the flow holds.",
    "06:00–06:54 As expected 79.8° at 06:00",
    "06:54–now Cool from trip 53.1° at 07:00",
  ]

  scrub_to(tab, 7, 6)
  expect complaint(tab)[..2] == ["heron_court since 06:00", "{water} was there 06:54–07:06."]
  tab.type("Cold since", "07:05")
  expect complaint(tab)[1] == "{water} was there 06:54–07:06."
  tab.type("Cold since", "07:06")
  expect complaint(tab)[1] == "The meter showed no lack of heat."
}

test "with nothing traced, it opens on Town Baths, and never before midnight" {
  (now, since) = each(("00:00", "00:00"), ("00:20", "00:00"), ("01:01", "00:01"))
  tab = open_tab("/?at={now}")
  tab.click("Take a complaint")
  expect complaint(tab)[0] == "town_baths since {since}"
}

test "a building that has been mended is told when the van was called for" {
  tab = open_at(10, 0)
  complain(tab, :hill_school, "06:00")
  expect complaint(tab)[1..] == [
    "The van was called for 06:09–09:19. Water from the 04:45 trip, about 50.1° at its coldest, "
      + "was there 06:33–06:46.",
    "06:00–06:09 As expected 78.8° at 06:08",
    "06:09–09:19 Van called for 35.6° at 06:42",
    "09:19–now As expected 81.4° at 09:19",
  ]
  expect tab.texts(css(".spells .cold")) == ["Van called for"]
}

test "a short last reading is recalled only while the meter is silent" {
  tab = open_at(15, 10)
  complain(tab, :ferry_hotel, "14:10")
  silent = "The meter was silent for some of that time, so a fault can’t be ruled out."
  expect complaint(tab)[1..] == [
    "The van was called for 13:04–14:50. {silent} Its last reading, at 14:49, was 11.1° colder "
      + "than it should have been.",
    "14:10–14:50 Van called for 67.4° at 14:49",
    "14:50–now Silent",
  ]

  scrub_to(tab, 23, 59)
  tab.type("Cold since", "00:00")
  expect tab.count(css(".spells li")) == 9
  expect complaint(tab)[1]
    == "The van was called for 13:04–14:50. The van was called for 15:35–16:48. "
      + "Water from the 04:45 trip, about 50.3° at its coldest, was there 06:25–06:39. "
      + "Water from the 20:20 trip, about 48.3° at its coldest, was there 21:35–21:56. {silent}"
}

test "a time that hasn't come, or can't be read, gets no spells and no answer" {
  tab = open_at(7, 0)
  complain(tab, :library, "08:00")
  for minute in [0, 59] {
    scrub_to(tab, 7, minute)
    expect complaint(tab) == ["library since 08:00", "08:00 hasn’t come yet."]
  }

  scrub_to(tab, 8, 0)
  expect complaint(tab)[1] == "The meter showed no lack of heat."
  expect tab.texts(css(".spells b")) == ["08:00–now"]
  for typed in ["", "06:3", "noon"] {
    tab.type("Cold since", typed)
    expect complaint(tab) == ["library since {typed}", "Give a time such as 06:00."]
  }

  expect time(tab) == "08:00"
}

test "taking a complaint pauses the replay, and it follows the clock once that plays again" {
  tab = open_tab("/")
  tab.click("Play")
  tab.click("Take a complaint")
  wait(1s)
  expect time(tab) == "05:30"
  tab.type("Cold since", "05:35")
  tab.click("Play")
  wait(1100ms)
  expect tab.texts(css(".spells b")) == ["05:35–now"]
}

test "a line's trace takes the complaint's place until it's closed" {
  tab = open_at(7, 0)
  complain(tab, :library, "05:00")
  before = complaint(tab)
  tab.click("Trace Heron Court")
  expect tab.texts(css("aside h2")) == ["Heron Court read 53.1° at 07:00"]
  tab.click("Close the trace")
  expect complaint(tab) == before
}

test "a complaint takes the focus, and gives it back with the list of events when it's closed" {
  tab = open_tab("/")
  tab.click("Take a complaint")
  expect tab.is_focused(css(".complaint h2"))
  tab.click("Close the complaint")
  expect tab.texts(css("aside h2")) == ["So far today"] and tab.is_focused("Take a complaint")
}

const all_good = "Good heat for 100% of the time."

test "the time short of heat lies between the answer and the spells, and follows the clock" {
  tab = open_at(7, 0)
  complain(tab, :heron_court, "06:00")
  expect tab.texts(css(".story + .tally:has(+ .spells)"))
    == ["Short of heat for 7 min, from a trip. Good heat for 88% of the time."]
  scrub_to(tab, 7, 6)
  expect tally(tab) == ["Short of heat for 12 min, from a trip. Good heat for 82% of the time."]
  tab.type("Cold since", "07:06")
  expect tally(tab) == [all_good]
}

test "a trip's water adds nothing while the van is called for, and has its own minutes otherwise" {
  tab = open_at(10, 0)
  complain(tab, :hill_school, "06:00")
  expect tally(tab)
    == ["Short of heat for 3 h 10 min, from its own fault. Good heat for 21% of the time."]
  scrub_to(tab, 23, 59)
  tab.type("Cold since", "00:00")
  expect tally(tab) == [
    "Short of heat for 3 h 31 min: 3 h 10 min from its own fault, and 21 min from a trip. "
      + "Good heat for 85% of the time.",
  ]
}

test "a call's minutes from before the complaint aren't counted, though the answer has its start" {
  tab = open_at(7, 0)
  complain(tab, :hill_school, "06:30")
  expect tally(tab)
    == ["Short of heat for 31 min, from its own fault. Good heat for 0% of the time."]
  expect complaint(tab)[1].contains("called for since 06:09")
}

test "the minute of “Cold since” is counted, and the one before it isn't" {
  tab = open_at(20, 27)
  complain(tab, :town_baths, "05:26")
  expect tally(tab) == ["Short of heat for 1 min, from a trip. Good heat for 99% of the time."]
  tab.type("Cold since", "05:27")
  expect tally(tab) == [all_good]
}

test "water that's still due counts for nothing" {
  tab = open_at(4, 50)
  complain(tab, :fell_view, "04:00")
  expect complaint(tab)[1].contains("is due") and tally(tab) == [all_good]
}

test "a time that hasn't come, or can't be read, has nothing added up" {
  tab = open_at(7, 0)
  complain(tab, :library, "08:00")
  expect tally(tab).is_empty()
  tab.type("Cold since", "")
  expect tally(tab).is_empty()
  tab.type("Cold since", "08:00")
  scrub_to(tab, 8, 0)
  expect tally(tab) == [all_good]
}

test "a caller whose meter was silent throughout is given no share of good heat" {
  tab = open_tab("/?at=07:50&complaint=almshouses&since=06:00")
  expect tally(tab) == ["None of that time can be judged."]
}

test "the button starts a complaint again, on the traced building if there is one" {
  school = "/?at=10:00&complaint=hill_school&since=06:00"
  tab = open_tab(school)
  tab.click("Take a complaint")
  expect complaint(tab)[0] == "town_baths since 09:00"

  tab.visit("{school}&trace=hill_school&reading=06:42")
  tab.click("Take a complaint")
  expect tab.count(css(".trace")) == 0 and complaint(tab)[0] == "hill_school since 09:00"
  expect tally(tab)
    == ["Short of heat for 19 min, from its own fault. Good heat for 68% of the time."]
}

test "a complaint can't reach back before midnight" {
  tab = open_tab("/?at=00:30&complaint=library&since=23:00")
  expect complaint(tab) == ["library since 23:00", "23:00 hasn’t come yet."]
  expect tally(tab).is_empty()
}

test "a plant that runs cold without tripping counts as good heat"
    with Day = days.plant_runs_cold() {
  tab = open_tab("/?at=13:00&complaint=library&since=12:00")
  expect complaint(tab)[1..]
    == ["The meter showed no lack of heat.", "12:00–now As expected 39.8° at 12:00"]
  expect tally(tab) == ["Good heat for 100% of the time."]
}
