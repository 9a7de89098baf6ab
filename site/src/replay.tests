import test_tabs { css, open_tab, wait }
import ./reading_back { appearance, complain, complaint, open_at, scrub_to, time }

with test_tabs

test "it plays at the chosen speed until it's paused" {
  tab = open_tab("/")
  tab.click("Play")
  wait(2100ms)
  tab.click("Pause")
  wait(5s)
  expect time(tab) == "05:40"
  tab.type("Speed", "1 min/s")
  tab.click("Play")
  wait(3500ms)
  expect time(tab) == "05:43"
}

test "pressing Play over and over doesn't make it run faster" {
  tab = open_tab("/")
  for _ in 0..5 { tab.click(css(".play")) }
  wait(2100ms)
  expect time(tab) == "05:40"
}

test "a hidden tab holds its place, and doesn't leap ahead when it's shown again" {
  tab = open_tab("/")
  tab.click("Play")
  wait(1100ms)
  tab.hide()
  wait(1m)
  expect time(tab) == "05:35"
  tab.show()
  wait(1s)

  // The whole gap counts as a quarter of a second, so 2.35 seconds have been played.
  expect time(tab) == "05:41"
}

test "it keeps its speed on a slow screen or a fast one" {
  tab = open_tab("/")
  tab.set_frame_rate(each(4, 120))
  tab.type("Speed", "1 min/s")
  tab.click("Play")
  wait(5600ms)
  expect time(tab) == "05:35"
}

test "scrubbing or stepping while it plays holds the chosen minute" {
  tab = open_tab("/")
  tab.click("Play")
  scrub_to(tab, 12, 0)
  wait(1s)
  expect time(tab) == "12:00"
  tab.click("Play")
  tab.click("On 10 minutes")
  wait(1s)
  expect time(tab) == "12:10"
}

test "it stops at both ends of the day, and can be replayed" {
  tab = open_at(0, 4)
  tab.click("Back 10 minutes")
  expect time(tab) == "00:00" and tab.is_disabled("Back 10 minutes")
  scrub_to(tab, 23, 55)
  tab.click("Play")
  wait(3s)
  expect time(tab) == "23:59" and tab.is_disabled("On 10 minutes")
  tab.click("Replay")
  wait(1100ms)
  expect time(tab) == "00:05"
}

test "the evening plays through at the fastest speed" {
  set_time_limit(120s)
  tab = open_at(21, 0)
  tab.type("Speed", "20 min/s")
  tab.click("Play")
  wait(3040ms)
  expect time(tab) == "22:00"
}

test "a paused moment and its trace outlast a reload" {
  tab = open_at(7, 0)
  tab.click("Trace Heron Court")
  wait(1s)
  expect tab.address() == "/?at=07:00&trace=heron_court"
  tab.reload()
  expect tab.texts(css(".clock, .trace h2")) == ["07:00", "Heron Court read 53.1° at 07:00"]
}

test "an address that makes no sense opens the usual first screen" {
  tab = open_tab("/?at=25:61&trace=castle")
  expect time(tab) == "05:30" and tab.count(css(".trace")) == 0
}

test "Back returns from a departure to the reading that was traced" {
  tab = open_at(7, 0)
  tab.click("Trace Heron Court")
  tab.click(css(".stops li:first-child button"))
  tab.click("Play")
  wait(1s)
  tab.back()
  wait(1s)
  expect tab.texts(css(".clock, .trace h2")) == ["07:00", "Heron Court read 53.1° at 07:00"]
  tab.forward()
  expect tab.texts(css(".clock, .trace h2")) == ["05:00"]
}

test "Back returns even if the replay has since paused at that same minute and gone on" {
  tab = open_at(7, 0)
  tab.click(css(".diary b", text: "04:45"))
  scrub_to(tab, 7, 0)
  wait(1s)
  tab.click("Play")
  wait(1s)
  tab.back()
  wait(1s)
  expect tab.texts(css(".play, .clock")) == ["Play", "07:00"]
}

test "Back and Forward each show the moment in the address, whatever was done in between" {
  set_time_limit(120s)
  tab = open_at(7, 0)
  tab.click(css(".diary b", text: "04:45"))
  hour = each(6, 7)
  scrub_to(tab, hour, 0)
  wait(1s)

  // These play, step and trace.
  key = each("p", "right", "j")
  tab.press(key)
  tab.back()
  expect tab.texts(css(".play, .clock, .trace h2")) == ["Play", "07:00"]
  wait(each(0s, 1s))
  tab.press(key)
  tab.forward()
  expect tab.texts(css(".play, .clock, .trace h2")) == ["Play", "0{hour}:00"]
}

test "a complaint and its spell's trace are in the address, which opens the same page afresh" {
  set_time_limit(120s)
  tab = open_at(10, 0)
  complain(tab, :hill_school, "06:00")
  tab.click("06:09–09:19 Van called for 35.6° at 06:42")
  wait(1s)
  taken = "/?at=10:00&complaint=hill_school&since=06:00"
  expect tab.address() == "{taken}&trace=hill_school&reading=06:42"
  linked = open_tab(tab.address())
  expect appearance(linked) == appearance(tab)
  for either in [tab, linked] { either.click("Close the trace") }
  expect appearance(linked) == appearance(tab) and tab.address() == taken
  tab.click("Close the complaint")
  wait(1s)
  expect tab.address() == "/?at=10:00"
}

test "whatever is typed as Cold since outlasts a reload" {
  typed = each("", "6:00", " 06:00 ", "08:00", "a&trace=library#", "%3A+\\é")
  tab = open_tab("/?at=07:00")
  complain(tab, :heron_court, typed)
  before = complaint(tab)
  wait(1s)
  tab.reload()
  expect complaint(tab) == before and before[0] == "heron_court since {typed}"
}

test "an address with no time has the usual hour, and one with no real building has no complaint" {
  expect complaint(open_tab("/?at=07:00&complaint=library"))[0] == "library since 06:00"
  expect open_tab("/?complaint=castle&since=05:00").texts(css("aside h2")) == ["So far today"]
}

test "an address can't trace a reading that hasn't been played, or was never sent" {
  tab = open_tab("/?at=09:00&trace=almshouses&reading={each("09:01", "06:00", "soon")}")
  expect tab.has_text(css(".trace h2"), "at 09:00")
  expect tab.texts(css(".story strong")) == ["The reading agrees. No van is needed."]
}

test "Back returns from a departure to the spell's trace, with its complaint behind it" {
  tab = open_tab("/?at=10:00&complaint=hill_school&since=06:00&trace=hill_school&reading=06:42")
  tab.click(css(".stops li:first-child button"))
  expect time(tab) == "05:05" and complaint(tab)[1] == "06:00 hasn’t come yet."
  tab.click("Close the complaint")
  tab.back()
  expect tab.texts(css(".clock, aside h2")) == ["10:00", "Hill School read 35.6° at 06:42"]
  tab.click("Close the trace")
  expect complaint(tab)[0] == "hill_school since 06:00"
}

test "the address waits while the replay plays, and catches up once it's paused" {
  opened = "/?at=10:00&complaint=hill_school&since=06:00"
  tab = open_tab(opened)
  tab.click("Play")
  tab.type("Cold since", "07:00")
  wait(1100ms)
  expect tab.address() == opened
  tab.click("Pause")
  wait(1s)
  expect tab.address() == "/?at=10:05&complaint=hill_school&since=07:00"
}
