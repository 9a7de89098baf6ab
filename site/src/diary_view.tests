import test_tabs { css }
import ./reading_back { open_at, scrub_to, time }

with test_tabs

test "the morning's events are listed, and each caller gets the answer of that minute" {
  tab = open_at(9, 0)
  expect tab.texts(css(".diary li")) == [
    "08:25 The meter at Almshouses came back.",
    "07:50 Almshouses called: “It was chilly at six. Is all well?” "
      + "Their meter was silent, so the board couldn’t say.",
    "07:25 Hill School called: “The classrooms won’t warm up.” "
      + "What left at 06:17 didn’t explain it. A job for the van.",
    "07:00 Heron Court called: “The radiators have gone lukewarm.” "
      + "Their water left at 05:00, in the trip. It would pass.",
    "06:09 Hill School read colder than it should.",
    "05:13 The boiler was steady again, after 28 min.",
    "05:08 The meter at Almshouses fell silent.",
    "04:45 The boiler tripped.",
  ]
}

test "a silence in the middle of a fault isn't written down as a recovery" {
  tab = open_at(17, 0)
  notes = tab.texts(css(".diary li")).filter(note => note.contains("Ferry Hotel"))
  expect notes.size == 5
  expect notes[0] == "16:48 Ferry Hotel no longer read colder than it should."
  expect notes[1] == "15:35 Ferry Hotel read colder than it should."
  expect notes[3] == "14:50 The meter at Ferry Hotel fell silent."
}

test "going back to a call traces it, and forgets what came after" {
  tab = open_at(23, 0)
  tab.click(css(".diary b", text: "07:00"))
  expect time(tab) == "07:00"
  expect tab.texts(css(".trace h2")) == ["Heron Court read 53.1° at 07:00"]
  tab.click("Close the trace")
  expect tab.texts(css(".diary b")) == ["07:00", "06:09", "05:13", "05:08", "04:45"]
  scrub_to(tab, 4, 44)
  expect tab.count(css(".diary li")) == 0 and tab.has_text(css(".diary"), "quiet night")
}

test "going back to a trip traces no building" {
  tab = open_at(9, 0)
  tab.click(css(".diary b", text: "04:45"))
  expect time(tab) == "04:45" and tab.count(css(".trace")) == 0
}
