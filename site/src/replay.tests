import test_tabs { css, open_tab, wait }
import ./reading_back { complaint, open_at, scrub_to, time }

with test_tabs

test "it plays at the chosen speed until it's paused" {
  tab = open_tab("/")
  tab.click("Play")
  wait(2100ms)
  tab.click("Pause")
  wait(5s)
  expect time(tab) == "05:40"
  tab.type("Speed", "1 min/s")
  tab.click("Play")
  wait(3500ms)
  expect time(tab) == "05:43"
}

test "pressing Play over and over doesn't make it run faster" {
  tab = open_tab("/")
  for _ in 0..5 { tab.click(css(".play")) }
  wait(2100ms)
  expect time(tab) == "05:40"
}

test "a hidden tab holds its place, and doesn't leap ahead when it's shown again" {
  tab = open_tab("/")
  tab.click("Play")
  wait(1100ms)
  tab.hide()
  wait(1m)
  expect time(tab) == "05:35"
  tab.show()
  wait(1s)

  // The whole gap counts as a quarter of a second, so 2.35 seconds have been played.
  expect time(tab) == "05:41"
}

test "it keeps its speed on a slow screen or a fast one" {
  tab = open_tab("/")
  tab.set_frame_rate(each(4, 120))
  tab.type("Speed", "1 min/s")
  tab.click("Play")
  wait(5600ms)
  expect time(tab) == "05:35"
}

test "scrubbing or stepping while it plays holds the chosen minute" {
  tab = open_tab("/")
  tab.click("Play")
  scrub_to(tab, 12, 0)
  wait(1s)
  expect time(tab) == "12:00"
  tab.click("Play")
  tab.click("On 10 minutes")
  wait(1s)
  expect time(tab) == "12:10"
}

test "it stops at both ends of the day, and can be replayed" {
  tab = open_at(0, 4)
  tab.click("Back 10 minutes")
  expect time(tab) == "00:00" and tab.is_disabled("Back 10 minutes")
  scrub_to(tab, 23, 55)
  tab.click("Play")
  wait(3s)
  expect time(tab) == "23:59" and tab.is_disabled("On 10 minutes")
  tab.click("Replay")
  wait(1100ms)
  expect time(tab) == "00:05"
}

test "the evening plays through at the fastest speed" {
  set_time_limit(120s)
  tab = open_at(21, 0)
  tab.type("Speed", "20 min/s")
  tab.click("Play")
  wait(3040ms)
  expect time(tab) == "22:00"
}

test "Back returns from a departure to the reading that was traced" {
  tab = open_at(7, 0)
  tab.click("Trace Heron Court")
  tab.click(css(".stops li:first-child button"))
  tab.click("Play")
  wait(1s)
  tab.back()
  wait(1s)
  expect tab.texts(css(".clock, .trace h2")) == ["07:00", "Heron Court read 53.1° at 07:00"]
  tab.forward()
  expect tab.texts(css(".clock, .trace h2")) == ["05:00"]
}

test "Back returns even if the replay has since paused at that same minute and gone on" {
  tab = open_at(7, 0)
  tab.click(css(".diary b", text: "04:45"))
  scrub_to(tab, 7, 0)
  wait(1s)
  tab.click("Play")
  wait(1s)
  tab.back()
  wait(1s)
  expect tab.texts(css(".play, .clock")) == ["Play", "07:00"]
}

test "Back and Forward each show the moment in the address, whatever was done in between" {
  set_time_limit(120s)
  tab = open_at(7, 0)
  tab.click(css(".diary b", text: "04:45"))
  hour = each(6, 7)
  scrub_to(tab, hour, 0)
  wait(1s)

  // These play, step and trace.
  key = each("p", "right", "j")
  tab.press(key)
  tab.back()
  expect tab.texts(css(".play, .clock, .trace h2")) == ["Play", "07:00"]
  wait(each(0s, 1s))
  tab.press(key)
  tab.forward()
  expect tab.texts(css(".play, .clock, .trace h2")) == ["Play", "0{hour}:00"]
}

test "Back returns from a departure to the spell's trace, with its complaint behind it" {
  tab = open_tab("/?at=10:00&complaint=hill_school&since=06:00&trace=hill_school&reading=06:42")
  tab.click(css(".stops li:first-child button"))
  expect time(tab) == "05:05" and complaint(tab)[1] == "06:00 hasn’t come yet."
  tab.click("Close the complaint")
  tab.back()
  expect tab.texts(css(".clock, aside h2")) == ["10:00", "Hill School read 35.6° at 06:42"]
  tab.click("Close the trace")
  expect complaint(tab)[0] == "hill_school since 06:00"
}
