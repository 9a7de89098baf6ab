import test_tabs { css, open_tab, wait }
import ./reading_back { open_at, scrub_to, time }

with test_tabs

test "it plays at the chosen speed until it's paused" {
  tab = open_tab("/")
  tab.click("Play")
  wait(2100ms)
  tab.click("Pause")
  wait(5s)
  expect time(tab) == "05:40"
  tab.type("Speed", "1 min/s")
  tab.click("Play")
  wait(3500ms)
  expect time(tab) == "05:43"
}

test "pressing Play over and over doesn't make it run faster" {
  tab = open_tab("/")
  for _ in 0..5 { tab.click(css(".play")) }
  wait(2100ms)
  expect time(tab) == "05:40"
}

test "a hidden tab holds its place, and doesn't leap ahead when it's shown again" {
  tab = open_tab("/")
  tab.click("Play")
  wait(1100ms)
  tab.hide()
  wait(1m)
  expect time(tab) == "05:35"
  tab.show()
  wait(1s)

  // The whole gap counts as a quarter of a second, so 2.35 seconds have been played.
  expect time(tab) == "05:41"
}

test "it keeps its speed on a slow screen or a fast one" {
  tab = open_tab("/")
  tab.set_frame_rate(each(4, 120))
  tab.type("Speed", "1 min/s")
  tab.click("Play")
  wait(5600ms)
  expect time(tab) == "05:35"
}

test "scrubbing or stepping while it plays holds the chosen minute" {
  tab = open_tab("/")
  tab.click("Play")
  scrub_to(tab, 12, 0)
  wait(1s)
  expect time(tab) == "12:00"
  tab.click("Play")
  tab.click("On 10 minutes")
  wait(1s)
  expect time(tab) == "12:10"
}

test "it stops at both ends of the day, and can be replayed" {
  tab = open_at(0, 4)
  tab.click("Back 10 minutes")
  expect time(tab) == "00:00" and tab.is_disabled("Back 10 minutes")
  scrub_to(tab, 23, 55)
  tab.click("Play")
  wait(3s)
  expect time(tab) == "23:59" and tab.is_disabled("On 10 minutes")
  tab.click("Replay")
  wait(1100ms)
  expect time(tab) == "00:05"
}

test "the evening plays through at the fastest speed" {
  set_time_limit(120s)
  tab = open_at(21, 0)
  tab.type("Speed", "20 min/s")
  tab.click("Play")
  wait(3040ms)
  expect time(tab) == "22:00"
}
