import test_tabs { css }
import ./days { Days, library_at_noon }
import ./reading_back { open_at, scrub_to }
import ./replay { Day }
import ./samples { from_midnight, steady, tripped }

test "every building that needs the van is named, nearest first" {
  var entries = steady(1)
  for building in [Building.fell_view, :library, :infirmary] { entries[0].readings[building] = 400 }
  board = Board(from_midnight(entries))
  expect headline(board) == "Send the van to Library, Infirmary and Fell View."
  expect details(board).has("There’s been no reading from Ropewalk today.")
}

test "each meter that reads high is named before the silent ones, even when the van is wanted" {
  var entries = steady(1)
  for (building, temperature) in [(Building.corn_mill, 900), (:ropewalk, 700), (:library, 830)] {
    entries[0].readings[building] = temperature
  }

  // The Library should be at 79.4°, Ropewalk at 79.1° and the Corn Mill at 78.9°.
  board = Board(from_midnight(entries))
  expect headline(board) == "Send the van to Ropewalk."
  expect details(board)[..5] == [
    "Ropewalk is 9.1° colder than it should be.",
    "There’s no boiler trip in the pipes.",
    "Library reads 3.6° warmer than it should, so its meter may be out.",
    "Corn Mill reads 11.1° warmer than it should, so its meter may be out.",
    "There’s been no reading from Town Baths today.",
  ]
}

test "a trip is in the news from its first minute until it has cleared the far end" {
  day = from_midnight(tripped(5) + steady(150))

  // It takes 9 minutes to reach the Town Baths, and 144 to reach Fell View.
  expect [0, 148, 149].map(minute => details(Board(day.until(clock.at(0, minute))))[0]) == [
    "Cool water from a boiler trip is due at Town Baths in 9 min.",
    "Cool water from a boiler trip is at Fell View.",
    "There’s no boiler trip in the pipes.",
  ]
}

test "the page sums up the board, and gives no all-clear while a meter is silent" with test_tabs {
  tab = open_at(3, 0)
  expect tab.texts(css(".advice > *"))
    == ["No building needs the van.", "There’s no boiler trip in the pipes."]
  scrub_to(tab, 7, 0)
  expect tab.texts(css(".advice > *")) == [
    "Send the van to Hill School.",
    "Hill School is 14.3° colder than it should be. Cool water from a boiler trip is at Heron "
      + "Court and Pier Cottages, and is due at Observatory in 8 min. "
      + "There’s been no reading from Almshouses for 1 h 53 min.",
  ]
  scrub_to(tab, 15, 10)
  expect tab.texts(css(".advice h2")) == ["No reporting meter calls for the van."]
}

test "a meter that reads high holds back the all-clear"
    with test_tabs, Day = Days { waiting: [1_200, 850, 849].map(library_at_noon) } {
  set_time_limit(120s)
  shown = css(".advice > *, #line-library .verdict")
  no_trip = "There’s no boiler trip in the pipes."
  for excess in ["38.1°", "3.1°"] {
    expect open_at(12, 0).texts(shown) == [
      "No reporting meter calls for the van.",
      "{no_trip} Library reads {excess} warmer than it should, so its meter may be out.",
      "Reads high",
    ]
  }

  expect open_at(12, 0).texts(shown) == ["No building needs the van.", no_trip, "As expected"]
}
