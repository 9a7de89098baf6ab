import test_tabs { css, open_tab, wait }
import ./reading_back { complaint, open_at, scrub_to, time }

with test_tabs

test "Back returns from a departure to the reading that was traced" {
  tab = open_at(7, 0)
  tab.click("Trace Heron Court")
  tab.click(css(".stops li:first-child button"))
  tab.click("Play")
  wait(1s)
  tab.back()
  wait(1s)
  expect tab.texts(css(".clock, .trace h2")) == ["07:00", "Heron Court read 53.1° at 07:00"]
  tab.forward()
  expect tab.texts(css(".clock, .trace h2")) == ["05:00"]
}

test "Back returns even if the replay has since paused at that same minute and gone on" {
  tab = open_at(7, 0)
  tab.click(css(".diary b", text: "04:45"))
  scrub_to(tab, 7, 0)
  wait(1s)
  tab.click("Play")
  wait(1s)
  tab.back()
  wait(1s)
  expect tab.texts(css(".play, .clock")) == ["Play", "07:00"]
}

test "Back and Forward each show the moment in the address, whatever was done in between" {
  set_time_limit(120s)
  tab = open_at(7, 0)
  tab.click(css(".diary b", text: "04:45"))
  hour = each(6, 7)
  scrub_to(tab, hour, 0)
  wait(1s)

  // These play, step and trace.
  key = each("p", "right", "j")
  tab.press(key)
  tab.back()
  expect tab.texts(css(".play, .clock, .trace h2")) == ["Play", "07:00"]
  wait(each(0s, 1s))
  tab.press(key)
  tab.forward()
  expect tab.texts(css(".play, .clock, .trace h2")) == ["Play", "0{hour}:00"]
}

test "Back returns from a departure to the spell's trace, with its complaint behind it" {
  tab = open_tab("/?at=10:00&complaint=hill_school&since=06:00&trace=hill_school&reading=06:42")
  tab.click(css(".stops li:first-child button"))
  expect time(tab) == "05:05" and complaint(tab)[1] == "06:00 hasn’t come yet."
  tab.click("Close the complaint")
  tab.back()
  expect tab.texts(css(".clock, aside h2")) == ["10:00", "Hill School read 35.6° at 06:42"]
  tab.click("Close the trace")
  expect complaint(tab)[0] == "hill_school since 06:00"
}
