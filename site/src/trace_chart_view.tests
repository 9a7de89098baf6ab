import test_tabs { BrowserTab, css }
import ./days { Days, library_at_noon }
import ./reading_back { open_at, time }
import ./replay { Day }

with test_tabs

fn drawn(tab: BrowserTab, selector: Str, attribute: Str) -> Text {
  tab.attribute(css(".trace-chart {selector}"), attribute) else ""
}

// At seven, the chart runs from 02:00 at x = 15 to 07:00 at x = 365, and a degree is one unit high.
test "the chart joins the departure to the reading" {
  tab = open_at(7, 0)
  tab.click("Trace Hill School")
  expect ["x1", "y1", "x2", "y2"].map(name => drawn(tab, ".crossing line", name))
    == ["270.5", "18.7", "365", "115.7"]
  for i in 1..=2 {
    for axis in ["x", "y"] {
      expect drawn(tab, "circle:nth-of-type({i})", "c{axis}")
        == drawn(tab, ".crossing line", "{axis}{i}")
    }
  }

  expect drawn(tab, ".supplied", "d").contains("L225 49.4L")
  expect drawn(tab, ".expected", "d").ends_with("L365 101.4")
  expect drawn(tab, ".measured", "d").ends_with("L365 115.7")
}

test "a silent meter's curve ends at its last reading" {
  tab = open_at(7, 0)
  tab.click("Trace Almshouses")
  expect drawn(tab, ".measured", "d").ends_with("L233.17 103")
  expect ["x2", "y2"].map(name => drawn(tab, ".crossing line", name)) == ["233.17", "103"]
}

test "each hour is labeled where it falls" {
  tab = open_at(7, 0)
  tab.click("Trace Library")
  expect tab.texts(css(".tick")) == ["02:00", "03:00", "04:00", "05:00", "06:00", "07:00"]
  expect tab.attribute(css(".tick", text: "05:00"), "x") == "225"
  expect ["x1", "x2"].map(end => drawn(tab, ".grid:nth-of-type(4)", end)) == ["225", "225"]
}

test "a click in the middle of the chart traces the reading from two and a half hours before" {
  set_time_limit(120s)
  tab = open_at(7, 0)
  tab.click("Trace Library")
  tab.point_at(css(".trace-chart"), 190.0, 100.0)
  tab.pointer_down()
  tab.pointer_up()
  expect time(tab) == "04:30" and tab.has_text(css(".trace h2"), "at 04:30")
}

test "the chart reaches further back for a departure that's five hours old" {
  tab = open_at(8, 24)
  tab.click("Trace Almshouses")

  // The water left at 03:24, which is 20 minutes into a chart of 320.
  expect drawn(tab, ".crossing line", "x1") == "36.88"
}

test "the gray curve has what the board expected in each earlier minute" {
  tab = open_at(7, 0)
  tab.click("Trace Library")

  // At 05:30 the Library had the trip's water, and should have been at 53.6°.
  expect drawn(tab, ".expected", "d").contains("L260 131.4L")
}

test "each half has temperatures labeled where they fall" {
  tab = open_at(0, 30)
  tab.click(each("Trace Fell View", "Trace Town Baths"))
  for (half, heights) in [(1, ["65", "45", "25"]), (2, ["145", "125", "105"])] {
    scale = ".temperatures:nth-of-type({half})"
    expect tab.texts(css("{scale} text")) == ["40°", "60°", "80°"]
    for i, height in heights {
      for (tag, attribute) in [("text", "y"), ("line", "y1"), ("line", "y2")] {
        expect drawn(tab, "{scale} {tag}:nth-of-type({i + 1})", attribute) == height
      }
    }
  }
}

test "the chart's scale stretches, so that a wild reading stays in its own half"
    with Day = Days { waiting: [1_200, -400].map(library_at_noon) } {
  set_time_limit(120s)

  // The building's half runs from y = 150 up to 95.
  for (labels, height) in [("40° 80° 120°", "95"), ("−40° 0° 40° 80°", "150")] {
    tab = open_at(12, 0)
    tab.click("Trace Library")
    expect tab.texts(css(".temperatures text")).join(" ") == "{labels} {labels}"
    expect tab.attribute(css(".crossing line"), "y2") == height
    expect tab.count(css(".temperatures text[y='{height}']")) == 1
  }
}
