import test_tabs { css }
import ./network { Building }
import ./reading_back { open_at, scrub_to }
import ./samples { from_midnight, steady }

test "every building that needs the van is named, nearest first" {
  var entries = steady(1)
  for building in [Building.fell_view, :library, :infirmary] { entries[0].readings[building] = 400 }
  board = Board(from_midnight(entries))
  expect headline(board) == "Send the van to Library, Infirmary and Fell View."
  expect details(board).has("There’s been no reading from Ropewalk today.")
}

test "the page sums up the board, and gives no all-clear while a meter is silent" with test_tabs {
  tab = open_at(3, 0)
  expect tab.texts(css(".advice > *"))
    == ["No building needs the van.", "There’s no boiler trip in the pipes."]
  scrub_to(tab, 7, 0)
  expect tab.texts(css(".advice > *")) == [
    "Send the van to Hill School.",
    "Hill School is 14.3° colder than it should be. Cool water from a boiler trip is at Heron "
      + "Court and Pier Cottages, and is due at Observatory in 8 min. "
      + "There’s been no reading from Almshouses for 1 h 53 min.",
  ]
  scrub_to(tab, 15, 10)
  expect tab.texts(css(".advice h2")) == ["No reporting meter calls for the van."]
}
