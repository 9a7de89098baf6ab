// The whole page, while a meter is silent.
import test_tabs { css, open_tab }
import ./clock { at }
import ./days
import ./reading_back { complaint, events_about, open_at, scrub_to, tally }
import ./replay { Day }

with test_tabs

test "a meter that was last heard the evening before shows that reading and its age"
    with Day = days.ropewalk_last_heard(at(-1, 50)) {
  tab = open_at(0, 20)
  expect tab.texts(css("#line-ropewalk .measured, #line-ropewalk .verdict"))
    == ["was 80.0°", "Silent 30 min"]
  expect tab.has_text(css(".advice p"), "There’s been no reading from Ropewalk for 30 min.")
  expect events_about(tab, :ropewalk) == ["00:00 The meter at Ropewalk was already silent."]
  tab.click("Trace Ropewalk")
  expect tab.texts(css(".trace h2, .story"))
    == ["Ropewalk", "This meter has sent nothing today, so there’s no reading to trace."]
}

test "a meter that was last heard at 23:59 falls silent at midnight"
    with Day = days.ropewalk_last_heard(at(-1, 59)) {
  tab = open_at(0, 0)
  expect tab.texts(css("#line-ropewalk .verdict")) == ["Silent 1 min"]
  scrub_to(tab, 1, 0)
  expect events_about(tab, :ropewalk)
    == ["01:00 The meter at Ropewalk came back.", "00:00 The meter at Ropewalk fell silent."]
}

test "a meter that's silent to the day's end has a trip's water marked, and none of it judged" {
  tab = open_tab("/?at=23:59&complaint=observatory&since=21:00")
  expect tab.texts(css("#line-observatory .measured, #line-observatory .verdict"))
    == ["was 80.2°", "Silent 2 h 45 min"]
  expect tally(tab)
    == ["Good heat for at least 8% of the time. The other 2 h 45 min can’t be judged."]
  expect complaint(tab)[2..] == [
    "21:00–21:15 As expected 80.0° at 21:00",
    "21:15–22:41 Silent",
    "22:41–23:05 Silent, in a trip’s water",
    "23:05–now Silent",
  ]
}

test "the summary and a caller's answer recall that the silent hotel was cold" {
  tab = open_at(15, 10)
  history = "Its last reading, at 14:49, was 11.1° colder than it should have been."
  expect tab.texts(css(".advice > *, #line-ferry_hotel .verdict, .van")) == [
    "No reporting meter calls for the van.",
    "There’s no boiler trip in the pipes. There’s been no reading from Ferry Hotel for 21 min. "
      + history,
    "Silent 21 min",
  ]
  expect tab.texts(css(".diary .call small"))[0]
    == "The van was called for 13:04–14:50. The meter was silent for some of that time, so a fault "
      + "can’t be ruled out. {history}"
  tab.click("Trace Ferry Hotel")
  expect tab.texts(css(".story strong"))
    == ["The meter has been silent for 21 min, so there’s no verdict."]
  scrub_to(tab, 7, 50)
  expect tab.texts(css(".advice p"))[0].ends_with("no reading from Almshouses for 2 h 43 min.")
}
