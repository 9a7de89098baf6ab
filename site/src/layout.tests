// Where the board and a trace lie, in windows of each size.
import test_tabs { BrowserTab, css, open_blank_tab, open_tab, wait }
import ./reading_back { complain }

with test_tabs

// A page scrolls by whole pixels, so an edge may be a fraction of one outside.
fn is_in_view(tab: BrowserTab, selector: Str, window_height: Int) -> Bool {
  box = tab.bounding_box(css(selector))
  box.y > -1.0 and box.y + box.height < F64(window_height) + 1.0
}

test "at 1,024 pixels, a trace leaves its line's status in sight" {
  set_time_limit(120s)
  tab = open_tab("/?at=07:00")
  tab.resize(1024, 768)
  tab.click("Trace Heron Court")
  status = tab.bounding_box(css("#line-heron_court .verdict"))
  expect not tab.bounding_box(css(".trace")).overlaps(status)
  expect status.y >= 0.0 and status.y + status.height <= 768.0
}

fn expect_one_row_each(tab: BrowserTab) {
  rows = tab.bounding_boxes(css(".board tbody tr"))
  expect rows.size == 16 and rows.all(row => row.height < 40.0)
  for column in ["name", "left", "expected", "measured", "trip", "verdict"] {
    expect tab.bounding_boxes(css("td.{column}")).map(cell => cell.y) == rows.map(row => row.y)
  }

  expect not tab.overflows_horizontally(css("html, .board, .board td:not(.pipe)"))
}

test "from 800 pixels up, each line is one row, and its trace comes into view and covers nothing" {
  set_time_limit(120s)

  // These take in both sides of each width at which the layout changes.
  width = each(800, 820, 999, 1000, 1024, 1256, 1257, 1440)
  tab = open_tab("/?at=07:00")
  tab.resize(width, 640)
  expect_one_row_each(tab)
  for name in ["Heron Court", "Town Baths", "Observatory"] {
    tab.click("Trace {name}")
    wait(1s)
    expect tab.has_text(css(".trace h2"), name) and is_in_view(tab, ".trace", 640)
    trace = tab.bounding_box(css(".trace"))
    others = tab.bounding_boxes(css(".masthead, .timeline, .advice, .board td, .footnote, .map"))
    expect not others.any(other => other.overlaps(trace))
    expect_one_row_each(tab)
  }

  tab.click("Close the trace")
  expect is_in_view(tab, "#trace-observatory", 640) and tab.count(css("td.pipe")) == 16
}

test "a trace below the board comes into view from an event, one of its stops or a key" {
  set_time_limit(120s)
  tab = open_tab("/?at=23:00")
  tab.resize(820, 640)
  for target in [css(".diary b", text: "06:09"), css(".stops li:nth-child(3) b")] {
    tab.click(target)
    wait(1s)
    expect is_in_view(tab, ".trace", 640)
  }

  for key in ["escape", "j"] { tab.press(key) }
  expect is_in_view(tab, ".trace", 640)
}

test "a link to a trace opens with its story in view" {
  set_time_limit(120s)
  tab = open_blank_tab()
  tab.resize(each(390, 820, 1024, 1440), 640)
  tab.visit("/?at=07:00&trace=heron_court")
  expect is_in_view(tab, ".trace h2", 640) and is_in_view(tab, ".story", 640)
}

test "a long complaint comes into view and can all be reached, and from 800 pixels covers nothing" {
  set_time_limit(120s)
  width = each(390, 800, 1024, 1440)
  tab = open_tab("/?at=23:59")
  tab.resize(width, 640)
  tab.click("Take a complaint")
  wait(1s)
  expect is_in_view(tab, ".complaint", 640)
  tab.type("Building", "Ferry Hotel")
  tab.type("Cold since", "00:00")
  expect tab.count(css(".spells li")) == 9

  // Hovering scrolls to an element, and fails if something else lies over it.
  for part in List.filled_by(9, i => ".spells li:nth-child({i + 1})") + [".story"] {
    tab.hover(css(part))
    expect is_in_view(tab, part, 640) and not tab.overflows_horizontally(css(part))
  }

  // A silent spell isn't a button, and has to line up with those that are.
  statuses = tab.bounding_boxes(css(".spells b + span"))
  expect statuses.all(status => status.x == statuses[0].x)

  panel = tab.bounding_box(css(".complaint"))
  expect panel.x >= 0.0 and panel.x + panel.width <= F64(width)
  expect not tab.overflows_horizontally(css("html, .complaint"))
  if width >= 800 {
    others = tab.bounding_boxes(css(".masthead, .timeline, .desk > section, .map"))
    expect not others.any(other => other.overlaps(panel))
    expect_one_row_each(tab)
  }
}

test "the whole of the time short of heat can be read, with no scrolling sideways" {
  set_time_limit(120s)
  tab = open_blank_tab()
  tab.resize(each(390, 800, 1440), 640)
  is_linked = each(true, false)
  if is_linked {
    tab.visit("/?at=23:59&complaint=hill_school&since=00:00")
  } else {
    tab.visit("/?at=23:59")
    complain(tab, :hill_school, "00:00")
    wait(1s)
  }

  expect tab.has_text(css(".tally"), "21 min from a trip. Good heat for 85% of the time.")
  expect is_in_view(tab, ".tally", 640)
  expect not tab.overflows_horizontally(css("html, .complaint, .tally"))
  line = tab.bounding_box(css(".tally"))
  expect not tab.bounding_boxes(css(".story, .spells")).any(other => other.overlaps(line))
}

test "a complaint comes into view from a call or a link, and so does its spell's trace" {
  set_time_limit(120s)
  tab = open_blank_tab()
  tab.resize(each(390, 820, 1024, 1440), 640)
  tab.visit("/?at=23:59&complaint=ferry_hotel&since=00:00")
  expect is_in_view(tab, ".complaint h2", 640) and is_in_view(tab, ".story", 640)
  tab.click(css(".spells li:last-child button"))
  wait(1s)
  expect is_in_view(tab, ".trace", 640)
  for _ in 0..2 { tab.press("escape") }
  tab.click(css(".diary b", text: "07:00"))
  wait(1s)
  expect is_in_view(tab, ".complaint", 640)
}

test "the complaint's button fits in the masthead at each of its layouts" {
  set_time_limit(120s)
  tab = open_tab("/")
  for width in [360, 640, 641, 832, 833, 1152, 1153] {
    tab.resize(width, 640)
    button = tab.bounding_box("Take a complaint")
    expect not tab.bounding_boxes(css("hgroup, .controls, .clock")).any(it => it.overlaps(button))
    expect not tab.overflows_horizontally(css("html, .masthead"))
  }
}

test "the last line scrolls out from under a phone's panel, which leaves no room when it's closed" {
  set_time_limit(120s)
  (width, height) = each((390, 844), (768, 1024), (320, 568))
  tab = open_blank_tab()
  tab.resize(width, height)
  tab.visit("/?at=10:00")
  usual_length = tab.bounding_box(css("html")).height

  tab.visit("/?at=10:00&{each("trace=fell_view", "complaint=fell_view&since=06:00")}")
  tab.scroll_by(css("h1"), 0.0, 9_000.0)
  last = tab.bounding_box(css("#line-fell_view"))
  expect last.y + last.height <= tab.bounding_box(css(".panel")).y

  tab.press("escape")
  expect tab.count(css(".panel")) == 0 and tab.bounding_box(css("html")).height == usual_length
}

test "on paper of any width, a panel shows all that's in it, and covers nothing" {
  set_time_limit(120s)
  tab = open_tab("/?at=23:59&{each("trace=fell_view", "complaint=ferry_hotel&since=00:00")}")
  tab.set_printing(true)
  for width in [360, 640, 740, 799, 800, 1000, 1257] {
    tab.resize(width, 600)
    panel = tab.bounding_box(css(".panel"))
    others = tab.bounding_boxes(css(".masthead, .timeline, .desk > section, .map"))
    expect not others.any(other => other.overlaps(panel))
    parts = tab.bounding_boxes(css(".panel > *"))
    expect parts.all(part => part.y + part.height <= panel.y + panel.height)
  }
}

test "the widest figures fit on a phone or a desk, and a click in mid-line traces it" {
  set_time_limit(120s)
  widest = [
    "customs_house .name",
    "almshouses .measured",
    "almshouses .verdict",
    "hill_school .verdict",
    "heron_court .trip",
    "fell_view .left",
  ]
  tab = open_tab("/?at=07:00")
  for width in [360, 820, 1024, 1280, 1700] {
    tab.resize(width, 900)
    expect not tab.overflows_horizontally(css("html"))
    for cell in widest { expect not tab.overflows_horizontally(css("#line-{cell}")) }
    tab.click(css("#line-library"))
    expect tab.has_text(css(".trace h2"), "Library read")
    tab.click("Close the trace")
  }
}
