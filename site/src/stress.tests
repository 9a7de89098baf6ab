// The whole page, on the days that give it the most to work out and draw.
import test_tabs { css }
import ./days
import ./reading_back { complain, open_at }
import ./replay { Day }

with test_tabs

test "a call can be held all day" with Day = days.endless_trip() {
  set_time_limit(120s)
  tab = open_at(23, 59)

  // A silence has ended these two calls. The hotel's began again after its own.
  expect tab.texts(css("tr:not(.van) td.name")) == ["Almshouses", "Observatory"]
  answers = tab.texts(css(".diary .call small"))
  expect answers.size == 1_440
  expect answers.all(answer => answer.starts_with("A job for the van, called for since 00:00."))
}

test "a day with a spell for every minute is added up" with Day = days.flickering_library() {
  set_time_limit(120s)
  tab = open_at(23, 59)
  complain(tab, :library, "00:00")
  expect tab.count(css(".spells li")) == 1_440
  expect tab.texts(css(".tally")) == [
    "Short of heat for 8 h 00 min, from its own fault. Good heat for at least 33% of the time. "
      + "The other 8 h 00 min can’t be judged.",
  ]
}
