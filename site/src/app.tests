// Tests of the rules that the whole page has to keep.
import test_tabs { BrowserTab, css, open_tab, wait }
import ./days { Days, with_another_future }
import ./network { Building }
import ./reading_back { appearance, complaint, open_at, scrub_to, tally, time }
import ./winter_day { invented_day }

with test_tabs

test "the example in README.md runs as it's shown" {
  tab = open_tab("/?at=07:00")
  expect tab.texts(css(".advice h2, tr.van .name, #line-heron_court .verdict"))
    == ["Send the van to Hill School.", "Hill School", "Cool from trip"]

  tab.click("Trace Hill School")
  expect tab.texts(css(".story")) == [
    "This water left the plant at 05:39, at 86.3°. After 1 h 21 min in the pipes, it should have "
      + "arrived at 83.6°. It’s 14.3° colder than that. Send the van.",
  ]

  tab.click("Take a complaint")
  expect complaint(tab)[..2] == [
    "hill_school since 06:00",
    "A job for the van, called for since 06:09. Water from the 04:45 trip, about 50.1° at its "
      + "coldest, was there 06:33–06:46.",
  ]
  expect tally(tab)
    == ["Short of heat for 52 min, from its own fault. Good heat for 14% of the time."]
}

fn play_for(tab: BrowserTab, length: Duration) {
  tab.click("Play")
  wait(length)
  tab.click("Pause")
}

type Way = played | raced | scrubbed_back | stepped | from_a_trace | by_the_back_button

// Each way starts twenty minutes earlier.
fn reach(hour: Int, minute: Int, way: Way) -> BrowserTab {
  tab = open_at(hour, minute - 20)
  match way {
    :played => play_for(tab, 4100ms)
    :raced => {
      tab.type("Speed", "20 min/s")
      play_for(tab, 1040ms)
      tab.type("Speed", "5 min/s")
    }
    :scrubbed_back => {
      scrub_to(tab, 23, 59)
      scrub_to(tab, hour, minute)
    }
    :stepped => {
      tab.press("shift+right")
      for _ in 0..4 { tab.click("Back 10 minutes") }
    }
    :from_a_trace => {
      scrub_to(tab, 15, 0)
      tab.click("Trace Ferry Hotel")
      scrub_to(tab, hour, minute)
      tab.click("Close the trace")
    }
    :by_the_back_button => {
      scrub_to(tab, hour, minute)
      tab.click(css(".diary b", text: "05:08"))
      tab.back()
    }
  }

  tab
}

test "a moment looks the same however it's reached, and so do its trace and a complaint" {
  set_time_limit(120s)

  // Just before these, a trip is crossing the town, a cold meter falls silent, and the second trip
  // starts and ends.
  (hour, minute) = each((6, 30), (14, 55), (20, 38))
  shown = clock.text(clock.at(hour, minute))
  linked = open_tab("/?at={shown}")
  tab = reach(hour, minute, Way.all[each(0..Way.all.size)])
  expect time(tab) == shown and appearance(tab) == appearance(linked)
  for either in [tab, linked] { either.click("Trace Hill School") }
  expect appearance(tab) == appearance(linked)
  for either in [tab, linked] { either.click("Take a complaint") }
  expect appearance(tab) == appearance(linked)
}

// Minutes at which a look ahead would be tempting, each with a building to trace.
const forks = [
  (clock.at(4, 44), Building.town_baths),    // The boiler is about to trip.
  (clock.at(5, 10), Building.almshouses),    // Nobody knows when the trip or the silence will end.
  (clock.at(6, 30), Building.hill_school),   // The flow is rising, and the trip is due further out.
  (clock.at(15, 34), Building.ferry_hotel),  // A silent meter is about to come back cold.
]

fn forked_days() -> Days {
  Days { waiting: forks.flat_map(((now, _)) => [invented_day(), with_another_future(now)]) }
}

test "the page is the same whatever comes later, even once that has been seen"
    with replay.Day = forked_days() {
  set_time_limit(120s)
  for (now, traced) in forks {
    address = "/?at={clock.text(now)}"
    (real, other) = (open_tab(address), open_tab(address))
    expect appearance(other) == appearance(real)

    for tab in [real, other] { tab.press("right") }
    expect appearance(other) != appearance(real)

    for tab in [real, other] {
      tab.press("left")
      tab.click("Trace {traced.title}")
    }

    expect appearance(other) == appearance(real)
    for tab in [real, other] { tab.click("Take a complaint") }
    expect appearance(other) == appearance(real)
    for tab in [real, other] { tab.click(css(".spells li:first-child button")) }
    expect appearance(other) == appearance(real)
    for tab in [real, other] { tab.close() }
  }
}

// Otherwise two pages could pass for the same because a drawing had been renamed.
test "an appearance takes in each kind of drawing" {
  parts = appearance(open_tab("/?at=06:30&trace=hill_school"))
  for drawing in [
    ".timeline",
    ".scrubber",
    ".hour-labels",
    ".trace-chart",
    ".crossing",
    "#line-fell_view",
    "#main-heron_court > path:nth-of-type(2)",
  ] {
    expect parts.any(part => part.starts_with(drawing))
  }
}

test "clicking about at random breaks nothing" {
  set_time_limit(120s)
  tab = open_tab(
    each(
      "/",
      "/?at=00:00&trace=fell_view",
      "/?at=23:59&trace=observatory",
      "/?at=23:59&complaint=ferry_hotel&since=00:00",
    )
  )
  tab.set_frame_rate(4)
  tab.run_random_steps(40)
  expect tab.count(css("td.name")) == 16
}
