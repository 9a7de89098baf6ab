// Tests of the rules that the whole page has to keep.
import test_tabs { BrowserTab, css, open_tab, wait }
import ./reading_back { appearance, open_at, scrub_to, time }

with test_tabs

fn play_for(tab: BrowserTab, length: Duration) {
  tab.click("Play")
  wait(length)
  tab.click("Pause")
}

type Way = played | raced | scrubbed_back | stepped | from_a_trace | by_the_back_button

// Each way starts twenty minutes earlier.
fn reach(hour: Int, minute: Int, way: Way) -> BrowserTab {
  tab = open_at(hour, minute - 20)
  match way {
    :played => play_for(tab, 4100ms)
    :raced => {
      tab.type("Speed", "20 min/s")
      play_for(tab, 1040ms)
      tab.type("Speed", "5 min/s")
    }
    :scrubbed_back => {
      scrub_to(tab, 23, 59)
      scrub_to(tab, hour, minute)
    }
    :stepped => {
      tab.press("shift+right")
      for _ in 0..4 { tab.click("Back 10 minutes") }
    }
    :from_a_trace => {
      scrub_to(tab, 15, 0)
      tab.click("Trace Ferry Hotel")
      scrub_to(tab, hour, minute)
      tab.click("Close the trace")
    }
    :by_the_back_button => {
      scrub_to(tab, hour, minute)
      tab.click(css(".diary b", text: "05:08"))
      tab.back()
    }
  }

  tab
}

test "a moment looks the same however it's reached, and so do its trace and a complaint" {
  set_time_limit(120s)

  // Just before these, a trip is crossing the town, a cold meter falls silent, and the second trip
  // starts and ends.
  (hour, minute) = each((6, 30), (14, 55), (20, 38))
  shown = clock.text(clock.at(hour, minute))
  linked = open_tab("/?at={shown}")
  tab = reach(hour, minute, Way.all[each(0..Way.all.size)])
  expect time(tab) == shown and appearance(tab) == appearance(linked)
  for either in [tab, linked] { either.click("Trace Hill School") }
  expect appearance(tab) == appearance(linked)
  for either in [tab, linked] { either.click("Take a complaint") }
  expect appearance(tab) == appearance(linked)
}

// Otherwise two pages could pass for the same because a drawing had been renamed.
test "an appearance takes in each kind of drawing" {
  parts = appearance(open_tab("/?at=06:30&trace=hill_school"))
  for drawing in [
    ".timeline",
    ".scrubber",
    ".hour-labels",
    ".trace-chart",
    ".crossing",
    "#line-fell_view",
    "#main-heron_court > path:nth-of-type(2)",
  ] {
    expect parts.any(part => part.starts_with(drawing))
  }
}

test "clicking about at random breaks nothing" {
  set_time_limit(120s)
  tab = open_tab(
    each(
      "/",
      "/?at=00:00&trace=fell_view",
      "/?at=23:59&trace=observatory",
      "/?at=23:59&complaint=ferry_hotel&since=00:00",
    )
  )
  tab.set_frame_rate(4)
  tab.run_random_steps(40)
  expect tab.count(css("td.name")) == 16
}

test "the widest figures fit on a phone or a desk, and a click in mid-line traces it" {
  set_time_limit(120s)
  widest = [
    "customs_house .name",
    "almshouses .measured",
    "almshouses .verdict",
    "hill_school .verdict",
    "heron_court .trip",
    "fell_view .left",
  ]
  tab = open_tab("/?at=07:00")
  for width in [360, 820, 1024, 1280, 1700] {
    tab.resize(width, 900)
    expect not tab.overflows_horizontally(css("html"))
    for cell in widest { expect not tab.overflows_horizontally(css("#line-{cell}")) }
    tab.click(css("#line-library"))
    expect tab.has_text(css(".trace h2"), "Library read")
    tab.click("Close the trace")
  }
}
