import test_tabs { css }
import ./reading_back { complaint, open_at, scrub_to, tally, time }

with test_tabs

const heron_courts_answer = "Water from the 04:45 trip, about 49.7° at its coldest, has been there "
  + "since 06:54, and clears at 07:06 if the flow holds."

const almshouses_answer = "Water from the 04:45 trip, about 50.5° at its coldest, was there "
  + "06:08–06:24. The meter was silent for all of that time, so a fault can’t be ruled out."

test "the morning's events are listed, and each caller gets the answer of that minute" {
  tab = open_at(9, 0)
  expect tab.texts(css(".diary li")) == [
    "08:25 The meter at Almshouses came back.",
    "07:50 Almshouses called: “It was chilly at six. Is all well?” " + almshouses_answer,
    "07:25 Hill School called: “The classrooms won’t warm up.” "
      + "A job for the van, called for since 06:09. "
      + "Water from the 04:45 trip, about 50.1° at its coldest, was there 06:33–06:46.",
    "07:00 Heron Court called: “The radiators have gone lukewarm.” " + heron_courts_answer,
    "06:09 Hill School read colder than it should.",
    "05:13 The boiler was steady again, after 28 min.",
    "05:08 The meter at Almshouses fell silent.",
    "04:45 The boiler tripped.",
  ]
}

test "a silence in the middle of a fault isn't written down as a recovery" {
  tab = open_at(17, 0)
  notes = tab.texts(css(".diary li")).filter(note => note.contains("Ferry Hotel"))
  expect notes.size == 5
  expect notes[0] == "16:48 Ferry Hotel no longer read colder than it should."
  expect notes[1] == "15:35 Ferry Hotel read colder than it should."
  expect notes[3] == "14:50 The meter at Ferry Hotel fell silent."
}

test "a caller's answer stays as it was when they rang" {
  tab = open_at(7, 0)
  expect tab.texts(css(".diary .call small")) == [heron_courts_answer]
  scrub_to(tab, 23, 59)
  expect tab.texts(css(".diary .call small")).last() == heron_courts_answer
}

test "a caller who named a time has a complaint since then, and Back returns from it" {
  tab = open_at(12, 0)
  tab.click(css(".diary b", text: "07:50"))
  expect time(tab) == "07:50"
  expect complaint(tab) == [
    "almshouses since 06:00",
    almshouses_answer,
    "06:00–06:08 Silent",
    "06:08–06:24 Silent, in a trip’s water",
    "06:24–now Silent",
  ]
  expect tab.count(css(".spells button")) == 0
  tab.back()
  expect tab.texts(css(".clock, aside h2")) == ["12:00", "So far today"]
  tab.forward()
  expect time(tab) == "07:50" and complaint(tab)[0] == "almshouses since 06:00"
}

test "going back to what a meter did traces it" {
  tab = open_at(9, 0)
  tab.click(css(".diary b", text: "08:25"))
  expect time(tab) == "08:25" and tab.has_text(css(".trace h2"), "Almshouses read")
}

test "going back to a call opens its complaint, and forgets what came after" {
  tab = open_at(23, 0)
  tab.click(css(".diary b", text: "07:00"))
  expect time(tab) == "07:00"
  expect complaint(tab)[..2] == ["heron_court since 06:00", heron_courts_answer]
  tab.click("Close the complaint")
  expect tab.texts(css(".diary b")) == ["07:00", "06:09", "05:13", "05:08", "04:45"]
  scrub_to(tab, 4, 44)
  expect tab.count(css(".diary li")) == 0 and tab.has_text(css(".diary"), "quiet night")
}

test "going back to a trip traces no building" {
  tab = open_at(9, 0)
  tab.click(css(".diary b", text: "04:45"))
  expect time(tab) == "04:45" and tab.count(css(".trace")) == 0
}

test "the evening's call opens a complaint whose trip is still there" {
  tab = open_at(23, 59)
  tab.click(css(".diary b", text: "22:15"))
  expect time(tab) == "22:15"
  expect complaint(tab) == [
    "beacon_flats since 21:15",
    "Water from the 20:20 trip, about 47.8° at its coldest, has been there since 22:06, and clears "
      + "at 22:28 if the flow holds.",
    "21:15–22:06 As expected 80.2° at 21:55",
    "22:06–now Cool from trip 54.4° at 22:14",
  ]
  expect tally(tab) == ["Short of heat for 10 min, from a trip. Good heat for 83% of the time."]
}
