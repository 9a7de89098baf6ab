// The times and expected temperatures in the page tests were worked out apart from the program, by
// adding up the day's flow a minute at a time.
import test_tabs { css, open_tab }
import ./reading_back { line, open_at, scrub_to }

with test_tabs

test "each line says when its water left, how warm it should be and how warm it is" {
  tab = open_tab("/")
  tab.resize(1440, 900)  // A narrower board leaves out how long ago the water left.
  expect tab.texts(css("td.name")) == Building.all.map(building => "{building.title}")
  expect line(tab, :town_baths)
    == "05:16 14 min ago | 85.6° | 85.1° | Passed 05:01–05:27 | As expected"
  expect line(tab, :library)
    == "05:02 28 min ago | 53.6° | 54.1° | Here until about 05:39 | Cool from trip"
  expect line(tab, :almshouses)
    == "03:50 1 h 40 min ago | 82.3° | was 82.0° | Due 06:15 was 06:28 | Silent 23 min"
  expect line(tab, :fell_view)
    == "01:30 4 h 00 min ago | 77.4° | 77.4° | Due 08:11 was 08:47 | As expected"
}

test "the pipes show how far the trip and each hour's water have got" {
  tab = open_tab("/")

  // The trip's water lies from 58,140 to 143,594 liters out. The Library is at 90,000.
  expect tab.attribute(css("#line-fell_view .slug"), "style") == "left: 8%; width: 11.8%;"
  expect tab.attribute(css("#line-library .slug"), "style") == "left: 64.6%; width: 35.4%;"
  expect tab.attribute(css("#line-library .track"), "style") == "width: 12.5%;"
  expect tab.attribute(css("#line-ropewalk .hour"), "style") == "left: 75.9%;"
  expect tab.count(css("#line-town_baths .slug")) == 0
  expect tab.texts(css(".hour-labels span")) == ["02:00", "03:00", "04:00", "05:00"]
  expect tab.attribute(css(".hour-labels span", text: "04:00"), "style") == "left: 38.4%;"
}

test "a trip isn't announced until it happens, and then draws nearer through the morning" {
  tab = open_at(4, 44)
  expect tab.texts(css("td.trip")) == List.filled(16, "")
  var notices = List<Text>()
  for (hour, minute) in [(4, 45), (5, 30), (6, 30), (7, 0), (7, 30)] {
    scrub_to(tab, hour, minute)
    notices += tab.texts(css("#line-heron_court .trip"))
  }

  expect notices == [
    "Due 07:58",
    "Due 07:30 was 07:58",
    "Due 06:55 was 07:58",
    "Here until about 07:06",
    "Passed 06:54–07:06",
  ]
}

test "at seven, the school stands out, though Heron Court is colder" {
  tab = open_at(7, 0)
  tab.resize(1440, 900)
  expect tab.texts(css("tr.van .name")) == ["Hill School"]
  expect line(tab, :hill_school)
    == "05:39 1 h 21 min ago | 83.6° | 69.3° | Passed 06:33–06:46 | Send the van"
  expect line(tab, :heron_court)
    == "05:00 2 h 00 min ago | 53.1° | 53.1° | Here until about 07:06 | Cool from trip"
}

test "a meter that falls silent in a fault isn't judged until it's back" {
  tab = open_tab("/")
  var seen = List<(Text, Int)>()
  for (hour, minute) in [(14, 49), (14, 50), (15, 34), (15, 35)] {
    scrub_to(tab, hour, minute)
    seen.push((tab.texts(css("#line-ferry_hotel .verdict"))[0], tab.count(css("tr.van"))))
  }

  expect seen
    == [("Send the van", 1), ("Silent 1 min", 0), ("Silent 45 min", 0), ("Send the van", 1)]
}

test "a trip that's here is given no end until the boiler is steady again" {
  tab = open_at(5, 12)
  expect tab.texts(css("#line-town_baths .trip")) == ["Here"]
  scrub_to(tab, 5, 13)
  expect tab.has_text(css("#line-town_baths .trip"), "Here until about")
}

test "each column has its own heading" {
  headings = open_tab("/").texts(css(".board th"))
  expect headings[0] == "Building" and headings[1].starts_with("Water on its way")
  expect headings[2..] == ["Left plant", "Should be", "Is", "Boiler trip", "Status"]
}
