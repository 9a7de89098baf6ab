// Where the board and a trace lie, in windows of each size.
import test_tabs { css, open_tab }

with test_tabs

test "at 1,024 pixels, a trace leaves its line's status in sight" {
  set_time_limit(120s)
  tab = open_tab("/?at=07:00")
  tab.resize(1024, 768)
  tab.click("Trace Heron Court")
  status = tab.bounding_box(css("#line-heron_court .verdict"))
  expect not tab.bounding_box(css(".trace")).overlaps(status)
  expect status.y >= 0.0 and status.y + status.height <= 768.0
}
