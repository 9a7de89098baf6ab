// What a finger does on the timeline. These run in Chromium, which decides when a swipe scrolls.
import test_tabs { BrowserTab, css, open_blank_tab, wait }
import ./reading_back { time }

with test_tabs

const school = "/?at=10:00&complaint=hill_school&since=06:00"

fn open_touch_screen(address: Str, width: Int = 390, height: Int = 844) -> BrowserTab {
  tab = open_blank_tab()
  tab.add_touch_screen()
  tab.resize(width, height)
  tab.set_frame_rate(4)
  tab.visit(address)

  // A link may scroll down to its panel, and a swipe needs room above the chart.
  tab.scroll_by(css(".scrubber"), 0.0, -F64(height))
  tab
}

// Puts a finger low on the chart, `left` pixels from the window's left. It then moves to each
// point in turn, which is measured from where it landed, and lifts.
fn touch(tab: BrowserTab, left: F64, path: [(F64, F64)]) {
  chart = css(".scrubber")
  start = tab.bounding_box(chart)
  (x, y) = (left - start.x, start.height - 10.0)
  tab.finger_down(chart, x, y)
  for (right, down) in path {
    scrolled = start.y - tab.bounding_box(chart).y
    tab.finger_move(chart, x + right, y + down + scrolled)
  }

  tab.finger_up()
  wait(1s)
}

fn swipe_up(tab: BrowserTab, drift: F64 = 0.0) {
  top = tab.bounding_box(css(".timeline")).y
  touch(tab, 300.0, [(drift, -150.0)])
  expect tab.bounding_box(css(".timeline")).y < top
}

test "a swipe up from the timeline scrolls, and leaves the clock, the address and a complaint" {
  set_time_limit(120s)
  (width, height) = each((390, 844), (820, 1180))
  tab = open_touch_screen(school, width: width, height: height)
  swipe_up(tab, drift: each(0.0, 15.0, -15.0))
  expect time(tab) == "10:00" and tab.address() == school
  expect tab.texts(css(".tally"))
    == ["Short of heat for 3 h 10 min, from its own fault. Good heat for 21% of the time."]
}

test "a swipe up from the timeline leaves a spell's trace open" {
  set_time_limit(120s)
  tab = open_touch_screen("{school}&trace=hill_school&reading=06:42")
  swipe_up(tab)
  expect tab.texts(css(".trace h2")) == ["Hill School read 35.6° at 06:42"]
}

test "a swipe up from the timeline leaves the replay playing, at its own pace" {
  set_time_limit(120s)
  (swiped, untouched) = (open_touch_screen("/?at=10:00"), open_touch_screen("/?at=10:00"))
  for tab in [swiped, untouched] { tab.tap("Play") }
  swipe_up(swiped)
  expect swiped.is_visible("Pause") and "10:00" < time(swiped) == time(untouched)
}

test "a tap on the timeline, or a drag along it, pauses and goes to that minute" {
  set_time_limit(120s)
  tab = open_touch_screen(school)
  if each(true, false) { tab.tap("Play") }

  // The last drag is only just too long to be a tap.
  distance = each(0.0, 100.0, -60.0, 16.0)
  touch(tab, 300.0 - distance, if distance == 0.0 { [] } else { [(distance, 0.0)] })
  expect time(tab) == "18:55" and tab.is_visible("Play")
  expect tab.address() == "/?at=18:55&complaint=hill_school&since=06:00"
}
