import test_tabs { BrowserTab, css, open_tab, wait }
import ./reading_back { complain, complaint, line, open_at, scrub_to, time }

with test_tabs

test "the complaint at seven is traced to what left the plant at five" {
  tab = open_at(7, 0)
  tab.click("Trace Heron Court")
  expect tab.texts(css(".trace h2, .story")) == [
    "Heron Court read 53.1° at 07:00",
    "This water left the plant at 05:00, with the boiler tripped, at 55.6°. After 2 h 00 min in "
      + "the pipes, it should have arrived at 53.1°. The trip explains it. No van is needed.",
  ]
  expect tab.texts(css(".stops b")) == ["05:00", "05:15", "05:28", "05:59", "06:25", "07:00"]
  tab.click(css(".stops li:first-child button"))
  expect time(tab) == "05:00" and tab.is_visible("Boiler tripped") and tab.count(css(".trace")) == 0
}

test "a stop has the reading that the board showed then, if it's of the same water" {
  (shown, building, left) =
    each(("05:59", Building.market_hall, "05:00"), ("06:25", Building.infirmary, "05:01"))
  tab = open_tab("/?at={shown}")
  expect tab.texts(css("#line-{building.name} .left b"))[0] == left
  reading = tab.texts(css("#line-{building.name} .measured"))[0]
  scrub_to(tab, 7, 0)
  tab.click("Trace Heron Court")
  tab.click("{shown} {building.title} {if left == "05:00" { reading } else { "between readings" }}")
  expect tab.texts(css(".trace h2")) == ["{building.title} read {reading} at {shown}"]
}

test "a building's own fault is traced to water that left warm" {
  tab = open_at(7, 0)
  tab.click("Trace Hill School")
  expect tab.texts(css(".story strong")) == ["It’s 14.3° colder than that. Send the van."]
  stops = tab.texts(css(".stops li"))
  expect stops[0] == "05:39 Left the plant 86.3°" and stops[5] == "07:00 Hill School 69.3°"
  expect stops[4].ends_with("Almshouses no reading")
}

test "a silent meter's last reading is traced, with no verdict" {
  tab = open_at(7, 0)
  tab.click("Trace Almshouses")
  expect tab.texts(css(".trace h2, .story strong")) == [
    "Almshouses last read 82.0° at 05:07",
    "The meter has been silent for 1 h 53 min, so there’s no verdict.",
  ]
  expect tab.texts(css(".stops b"))[0] == "03:24"
}

test "a departure from the evening before says so, and can't be gone to" {
  tab = open_at(0, 0)
  tab.click("Trace Fell View")
  expect tab.has_text(css(".stops li:first-child"), "Left the plant yesterday")
  expect tab.is_disabled(css(".stops li:first-child button"))
}

test "a departure on the stroke of midnight is today's" {
  tab = open_at(0, 15)
  tab.click("Trace Town Baths")
  tab.click(css(".stops li:first-child button"))
  expect time(tab) == "00:00"
}

test "the story says yesterday just for a departure before midnight" {
  (moment, departure) = each(
    ("00:30&trace=fell_view", "21:19 yesterday, at 82.9°."),
    ("00:30&trace=town_baths", "00:15, at"),
    ("00:14&trace=town_baths", "23:59 yesterday, at"),
    ("00:15&trace=town_baths", "00:00, at"),
  )
  story = open_tab("/?at={moment}").texts(css(".story"))[0]
  expect story.starts_with("This water left the plant at {departure}")
}

test "only the traced building is marked as traced, on the board and on the map" {
  tab = open_tab("/?trace=library")
  expect tab.texts(css(".board [aria-expanded=true], .station.traced")) == ["Library", "Library"]
}

test "tracing pauses the replay, and the trace follows the clock once it plays again" {
  tab = open_tab("/")
  tab.click("Play")
  tab.click("Trace Library")
  wait(1s)
  expect time(tab) == "05:30"
  tab.click("Play")
  wait(1100ms)
  expect tab.has_text(css(".trace h2"), "at 05:35")
}

test "a trace closes by its button or a second click, and gives back the focus" {
  tab = open_tab("/")
  tab.click("Trace Library")
  expect tab.is_focused(css(".trace h2"))
  tab.click(each("Close the trace", "Trace Library"))
  expect tab.count(css(".trace")) == 0 and tab.is_focused("Trace Library")
}

test "a reading that's as expected needs no van" {
  tab = open_at(7, 0)
  tab.click("Trace Library")
  expect tab.texts(css(".story strong")) == ["The reading agrees. No van is needed."]
}

test "the story says how the boiler stood when the water left" {
  tab = open_at(5, 35)
  tab.click("Trace Library")
  expect tab.has_text(css(".story"), ", with the boiler recovering, at ")
  scrub_to(tab, 7, 0)
  tab.click("Trace Hill School")
  expect tab.has_text(css(".story"), "This water left the plant at 05:39, at 86.3°.")
}

test "a stop has no reading if the water went by between two of them" {
  // Beacon Flats read the water of 04:43 at 06:46, and the trip's water of 04:46 a minute later.
  stops = open_tab("/?at=07:07&trace=observatory").texts(css(".stops li"))
  expect stops[0] == "04:44 Left the plant 85.9°"
  expect stops[6..] == ["06:47 Beacon Flats between readings", "07:07 Observatory 82.0°"]
}

const schools_call = "06:09–09:19 Van called for 35.6° at 06:42"

fn schools_complaint() -> BrowserTab {
  tab = open_at(10, 0)
  complain(tab, :hill_school, "06:00")
  tab
}

test "a spell's coldest reading is traced as history, and the clock is left alone" {
  tab = schools_complaint()
  tab.click(schools_call)
  expect time(tab) == "10:00" and line(tab, :hill_school).ends_with("As expected")
  expect tab.texts(css("aside h2, .story")) == [
    "Hill School read 35.6° at 06:42",
    "This water left the plant at 05:05, with the boiler recovering, at 52.0°. After 1 h 37 min in "
      + "the pipes, it should have arrived at 50.1°. Its status then was “Van called for”.",
  ]
  expect tab.texts(css(".stops li")).last() == "06:42 Hill School 35.6°"
  expect not tab.screen().contains("Send the van")
}

test "closing a spell's trace, or moving the clock in any way, brings the complaint back" {
  set_time_limit(120s)
  tab = schools_complaint()
  before = complaint(tab)
  tab.click(schools_call)
  way = each("close", "right", "left", "scrub", "play")
  match way {
    "close" => tab.click("Close the trace")
    "scrub" => scrub_to(tab, 12, 0)
    "play" => {
      tab.click("Play")
      wait(300ms)
    }
    else => tab.press(way)
  }

  expect tab.count(css(".trace")) == 0 and complaint(tab)[..4] == before[..4]
  if way == "close" { expect tab.is_focused(schools_call) }
}

test "at the day's end, a step that goes nowhere leaves a spell's trace, and a replay closes it" {
  tab = open_at(23, 59)
  complain(tab, :hill_school, "06:00")
  tab.click(schools_call)
  tab.press("right")
  expect tab.texts(css("aside h2")) == ["Hill School read 35.6° at 06:42"]
  tab.click("Replay")
  expect complaint(tab) == ["hill_school since 06:00", "06:00 hasn’t come yet."]
}

test "choosing a spell pauses the replay, so that its trace stays" {
  tab = schools_complaint()
  tab.click("Play")
  tab.click(schools_call)
  wait(1s)
  expect tab.texts(css(".clock, aside h2")) == ["10:00", "Hill School read 35.6° at 06:42"]
}

test "a stop of a spell's trace goes to that minute, and traces the line there" {
  tab = schools_complaint()
  tab.click(schools_call)
  tab.click(css(".stops li:last-child button"))
  expect tab.texts(css(".clock, .story strong"))
    == ["06:42", "It’s 14.5° colder than that. Send the van."]
}

const schools_past_trace =
  "/?at=10:00&complaint=hill_school&since=06:00&trace=hill_school&reading=06:42"

test "J goes from a spell's trace to the latest reading of the line below" {
  tab = open_tab(schools_past_trace)
  tab.press("j")
  expect tab.texts(css(".clock, .trace h2, .story strong"))
    == ["10:00", "Net Lofts read 82.9° at 10:00", "The reading agrees. No van is needed."]
}

test "choosing its building's line closes a spell's trace, and brings the complaint back" {
  tab = open_tab(schools_past_trace)
  tab.click("Trace Hill School")
  expect tab.count(css(".trace")) == 0 and complaint(tab)[0] == "hill_school since 06:00"
}
