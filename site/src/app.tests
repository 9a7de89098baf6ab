// Tests of the rules that the whole page has to keep.
import test_tabs { BrowserTab, css, open_tab, wait }
import ./reading_back { open_at, scrub_to, time }

with test_tabs

// All of the page's words, and the shape of each kind of drawing.
fn appearance(tab: BrowserTab) -> List<Text?> {
  wait(250ms)  // The screen's text includes the address, which follows once the clock has settled.
  [
    tab.screen(),
    tab.texts(css(".van, .silent")).join(","),
    tab.attribute(css(".timeline .supply"), "d"),
    tab.attribute(css(".timeline .flow-area"), "d"),
    tab.attribute(css(".playhead"), "style"),
    tab.attribute(css("#line-fell_view .slug"), "style").map(style => in_order(style)),
    tab.attribute(css("#main-heron_court .slug"), "d"),
  ]
}

// A style lists its properties in the order that they were last set, which makes no difference.
fn in_order(style: Str) -> Text {
  style.split(';').list().map(part => part.trim()).sorted().join(";")
}

fn play_for(tab: BrowserTab, length: Duration) {
  tab.click("Play")
  wait(length)
  tab.click("Pause")
}

type Way = played | raced | scrubbed_back | stepped | from_a_trace

fn reach_half_past_six(way: Way) -> BrowserTab {
  tab = open_at(6, 10)
  match way {
    :played => play_for(tab, 4100ms)
    :raced => {
      tab.type("Speed", "20 min/s")
      play_for(tab, 1040ms)
      tab.type("Speed", "5 min/s")
    }
    :scrubbed_back => {
      scrub_to(tab, 23, 59)
      scrub_to(tab, 6, 30)
    }
    :stepped => {
      tab.press("shift+right")
      for _ in 0..4 { tab.click("Back 10 minutes") }
    }
    :from_a_trace => {
      scrub_to(tab, 15, 0)
      tab.click("Trace Ferry Hotel")
      scrub_to(tab, 6, 30)
      tab.click("Close the trace")
    }
  }

  tab
}

test "a moment looks the same however it's reached, and so does a trace of it" {
  set_time_limit(120s)
  linked = open_tab("/?at=06:30")
  tab = reach_half_past_six(Way.all[each(0..Way.all.size)])
  expect appearance(linked).all(part => part is not none)
  expect time(tab) == "06:30" and appearance(tab) == appearance(linked)
  for either in [tab, linked] { either.click("Trace Hill School") }
  expect appearance(tab) == appearance(linked)
  curve = css(".trace-chart .measured")
  expect tab.attribute(curve, "d") == linked.attribute(curve, "d")
}

test "clicking about at random breaks nothing" {
  set_time_limit(120s)
  tab = open_tab(each("/", "/?at=00:00&trace=fell_view", "/?at=23:59&trace=observatory"))
  tab.set_frame_rate(4)
  tab.run_random_steps(40)
  expect tab.count(css("td.name")) == 16
}

test "the widest figures fit on a phone or a desk, and a click in mid-line traces it" {
  set_time_limit(120s)
  widest = [
    "customs_house .name",
    "almshouses .measured",
    "almshouses .verdict",
    "hill_school .verdict",
    "heron_court .trip",
    "fell_view .left",
  ]
  tab = open_tab("/?at=07:00")
  for width in [360, 820, 1024, 1280, 1700] {
    tab.resize(width, 900)
    expect not tab.overflows_horizontally(css("html"))
    for cell in widest { expect not tab.overflows_horizontally(css("#line-{cell}")) }
    tab.click(css("#line-library"))
    expect tab.has_text(css(".trace h2"), "Library read")
    tab.click("Close the trace")
  }
}
