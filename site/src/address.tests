import test_tabs { css, open_tab, wait }
import ./reading_back { appearance, complain, complaint, open_at, time }

with test_tabs

test "a paused moment and its trace outlast a reload" {
  tab = open_at(7, 0)
  tab.click("Trace Heron Court")
  wait(1s)
  expect tab.address() == "/?at=07:00&trace=heron_court"
  tab.reload()
  expect tab.texts(css(".clock, .trace h2")) == ["07:00", "Heron Court read 53.1° at 07:00"]
}

test "an address that makes no sense opens the usual first screen" {
  tab = open_tab("/?at=25:61&trace=castle")
  expect time(tab) == "05:30" and tab.count(css(".trace")) == 0
}

test "a complaint and its spell's trace are in the address, which opens the same page afresh" {
  set_time_limit(120s)
  tab = open_at(10, 0)
  complain(tab, :hill_school, "06:00")
  tab.click("06:09–09:19 Van called for 35.6° at 06:42")
  wait(1s)
  taken = "/?at=10:00&complaint=hill_school&since=06:00"
  expect tab.address() == "{taken}&trace=hill_school&reading=06:42"
  linked = open_tab(tab.address())
  expect appearance(linked) == appearance(tab)
  for either in [tab, linked] { either.click("Close the trace") }
  expect appearance(linked) == appearance(tab) and tab.address() == taken
  tab.click("Close the complaint")
  wait(1s)
  expect tab.address() == "/?at=10:00"
}

test "whatever is typed as Cold since outlasts a reload" {
  typed = each("", "6:00", " 06:00 ", "08:00", "a&trace=library#", "%3A+\\é")
  tab = open_tab("/?at=07:00")
  complain(tab, :heron_court, typed)
  before = complaint(tab)
  wait(1s)
  tab.reload()
  expect complaint(tab) == before and before[0] == "heron_court since {typed}"
}

test "an address with no time has the usual hour, and one with no real building has no complaint" {
  expect complaint(open_tab("/?at=07:00&complaint=library"))[0] == "library since 06:00"
  expect open_tab("/?complaint=castle&since=05:00").texts(css("aside h2")) == ["So far today"]
}

test "an address can't trace a reading that hasn't been played, or was never sent" {
  tab = open_tab("/?at=09:00&trace=almshouses&reading={each("09:01", "06:00", "soon")}")
  expect tab.has_text(css(".trace h2"), "at 09:00")
  expect tab.texts(css(".story strong")) == ["The reading agrees. No van is needed."]
}

test "the address waits while the replay plays, and catches up once it's paused" {
  opened = "/?at=10:00&complaint=hill_school&since=06:00"
  tab = open_tab(opened)
  tab.click("Play")
  tab.type("Cold since", "07:00")
  wait(1100ms)
  expect tab.address() == opened
  tab.click("Pause")
  wait(1s)
  expect tab.address() == "/?at=10:05&complaint=hill_school&since=07:00"
}
