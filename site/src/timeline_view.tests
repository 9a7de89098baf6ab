import test_tabs { BrowserTab, css, open_tab, wait }
import ./reading_back { open_at, scrub_to, time }

with test_tabs

test "the plant's figures follow the clock" {
  tab = open_at(5, 0)
  expect tab.texts(css(".timeline dt, .timeline dd"))
    == ["Boiler tripped", "55.6°", "Flow", "180 m³/h"]
  scrub_to(tab, 5, 10)
  expect tab.texts(css(".timeline .cold dt")) == ["Boiler recovering"]
  scrub_to(tab, 7, 0)
  expect tab.count(css(".timeline .cold")) == 0
  expect tab.texts(css(".timeline dt, .timeline dd"))
    == ["Leaving the plant", "86.3°", "Flow", "414 m³/h"]
  expect tab.has_text(css("hgroup"), "It’s −9.0°C outdoors.")
}

test "the chart stops at the present minute, even in the middle of a trip" {
  tab = open_at(5, 0)

  // Five o'clock is 300 of 1,439 minutes across. The water is at 55.6°, and the flow is 3,000.
  expect (tab.attribute(css(".supply"), "d") else "").ends_with("L20.85 38.4")
  expect (tab.attribute(css(".flow-area"), "d") else "").ends_with("L20.85 81.25V100H0Z")
  expect tab.attribute(css(".trip-band"), "d") == "M19.81 0V100H20.85V0Z"
  expect tab.attribute(css(".playhead"), "style") == "left: 20.85%;"
}

test "a trip's band ends where the boiler was steady again" {
  // That was at 05:13, which is 313 minutes across.
  expect open_at(7, 0).attribute(css(".trip-band"), "d") == "M19.81 0V100H21.75V0Z"
}

test "dragging along the chart takes the clock to the hour under the pointer" {
  set_time_limit(120s)
  tab = open_tab("/")
  width = tab.bounding_box(css(".scrubber")).width
  tab.click("Play")
  tab.point_at(css(".scrubber"), width / 4.0, 20.0)
  tab.pointer_down()
  tab.point_at(css(".scrubber"), width * 725.0 / 1_439.0, 20.0)
  tab.pointer_up()
  wait(3s)

  // A pixel is more than a minute wide.
  expect "12:04" <= time(tab) <= "12:06"
}

test "taking hold of the slider stops the clock before it's moved" {
  set_time_limit(120s)
  tab = open_tab("/")
  playhead = tab.bounding_box(css(".playhead")).x - tab.bounding_box(css(".scrubber")).x
  tab.click("Play")
  tab.point_at(css(".scrubber"), playhead + 1.5, 20.0)
  tab.pointer_down()
  wait(1s)
  expect time(tab) == "05:30"
}

test "after a click on the chart, the slider has the keys, and the mouse has let go" {
  set_time_limit(120s)
  tab = open_tab("/?at=10:00&complaint=hill_school&since=06:00")
  tab.click("Cold since")
  tab.click(css(".scrubber"))
  tab.press("end")
  tab.point_at(css(".scrubber"), 100.0, 20.0)
  expect time(tab) == "23:59" and tab.is_focused("Time of day")
}

test "the playhead is on an hour's label in that minute, and the slider says the same time" {
  tab = open_tab("/")
  for hour in 0..24 by 3 {
    scrub_to(tab, hour, 0)
    expect tab.attribute(css(".hour-line", text: time(tab)), "style")
      == tab.attribute(css(".playhead"), "style")
    expect tab.attribute("Time of day", "aria-valuetext") == time(tab)
  }
}

test "the evening is marked as still to come, but not once it has been played" {
  expect [6, 18].map(hour => open_at(hour, 0).count(css(".unplayed"))) == [1, 0]
}

// Presses the mouse at a point that's measured from the middle of the playhead's dot, drags it
// sideways, and gives the time.
fn drag_dot(tab: BrowserTab, right: F64, down: F64, distance: F64) -> Text {
  (day, playhead) = (tab.bounding_box(css(".scrubber")), tab.bounding_box(css(".playhead")))
  x = playhead.x + playhead.width / 2.0 - day.x + right
  tab.point_at(css(".scrubber"), x, playhead.height + down)
  tab.pointer_down()
  tab.point_at(css(".scrubber"), x + distance, playhead.height + down)
  tab.pointer_up()
  time(tab)
}

test "the dot drags by its top, middle and foot, and by its outer half at either end of the day" {
  set_time_limit(120s)
  tab = open_tab("/")

  // With no scroll bar the chart is 1,233 pixels wide, so 200 of them are 3 h 53 min.
  tab.resize(1440, 900)
  for down in [-6.0, 0.0, 6.0] {
    scrub_to(tab, 7, 0)
    expect drag_dot(tab, 0.0, down, 200.0) == "10:53"
  }

  scrub_to(tab, 0, 0)
  expect drag_dot(tab, -5.0, 0.0, 205.0) == "03:53"
  scrub_to(tab, 23, 59)
  expect drag_dot(tab, 5.0, 0.0, -205.0) == "20:06"
}
