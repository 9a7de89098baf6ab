// Every state of a meter, in each place that the page speaks of it. The invented day doesn't reach
// them all, so these replay one that does.
import test_tabs { BrowserTab, css, open_tab }
import ./days { every_state }
import ./reading_back { complain, scrub_to }
import ./replay { Day }

with test_tabs
with Day = every_state()

fn in_each_state(tab: BrowserTab, selector: Str) -> List<Text> {
  List.filled_by(7, i => {
    scrub_to(tab, 0, 14 + i)
    tab.texts(css(selector)).join(" | ")
  })
}

test "a line gives each state its own reading and status" {
  expect in_each_state(open_tab("/"), "#line-library .measured, #line-library .verdict") == [
    "– | Silent all day",
    "79.4° | As expected",
    "83.0° | Reads high",
    "70.0° | Send the van",
    "49.6° | Send the van",
    "was 49.6° | Silent 1 min",
    "49.6° | Cool from trip",
  ]
}

test "only a building that's called for is marked for the van, and only a silent one as silent" {
  tab = open_tab("/?trace=library")
  for mark in ["tr.van", ".verdict:has(svg)", ".station.van", ".advice .cold", ".story .cold"] {
    expect in_each_state(tab, mark).map(text => text != "")
      == [false, false, false, true, true, false, false]
  }

  for mark in ["tr.silent", ".station.silent"] {
    expect in_each_state(tab, mark).map(text => text.contains("Library"))
      == [true, false, false, false, false, true, false]
  }
}

test "the summary speaks of a building only if it's called for, reads high or is silent" {
  tab = open_tab("/")
  (no_van, van) = ("No reporting meter calls for the van.", "Send the van to Library.")
  expect in_each_state(tab, ".advice h2") == [no_van, no_van, no_van, van, van, no_van, no_van]
  about_its_meter = in_each_state(tab, ".advice p").map(details => {
    sentences = details.split_text(". ").list()
    sentences
      .filter(said => said.contains("Library") and not said.contains("boiler trip"))
      .join(" | ")
  })

  expect about_its_meter == [
    "There’s been no reading from Library today",
    "",
    "Library reads 3.6° warmer than it should, so its meter may be out",
    "Library is 9.4° colder than it should be",
    "Library read colder than it should, and the trip may be hiding that",
    "There’s been no reading from Library for 1 min",
    "",
  ]
}

test "a trace comes to the right conclusion in each state" {
  tab = open_tab("/?at=00:14&trace=library")
  expect tab.texts(css(".story"))
    == ["This meter has sent nothing today, so there’s no reading to trace."]
  expect in_each_state(tab, ".trace h2, .story strong") == [
    "Library",
    "Library read 79.4° at 00:15 | The reading agrees. No van is needed.",
    "Library read 83.0° at 00:16 | It’s 3.6° warmer than that. The meter may be out.",
    "Library read 70.0° at 00:17 | It’s 9.4° colder than that. Send the van.",
    "Library read 49.6° at 00:18 | Library read colder than it should, and the trip may be hiding "
      + "that. Send the van.",
    "Library last read 49.6° at 00:18 | The meter has been silent for 1 min, so there’s no verdict.",
    "Library read 49.6° at 00:20 | The trip explains it. No van is needed.",
  ]
}

test "a spell's trace gives only its status then, and a silent spell has none" {
  tab = open_tab("/?at=00:20")
  complain(tab, :library, "00:14")
  expect tab.texts(css(".spells li:not(:has(button))"))
    == ["00:14–00:15 Silent", "00:19–00:20 Silent, in a trip’s water"]
  endings = tab.texts(css(".spells button")).map(spell => {
    tab.click(spell)
    said = tab.texts(css(".trace h2, .story strong")).join(" | ")
    tab.click("Close the trace")
    said
  })

  expect endings == [
    "Library read 79.4° at 00:15 | Its status then was “As expected”.",
    "Library read 83.0° at 00:16 | Its status then was “Reads high”.",
    "Library read 49.6° at 00:18 | Its status then was “Van called for”.",
    "Library read 49.6° at 00:20 | Its status then was “Cool from trip”.",
  ]
}

test "a caller gets the right answer in each state" {
  water = "Water from the 00:00 trip, about 49.6° at its coldest,"
  due = "{water} is due at 00:18 if the flow holds."
  here = "{water} has been there since 00:18, and clears at 00:23 if the flow holds."
  silent = "The meter was silent for all of that time, so a fault can’t be ruled out."
  van = "A job for the van, called for since 00:17."
  expect open_tab("/?at=01:00").texts(css(".diary .call small")).reversed() == [
    "{due} {silent}",
    "{due} The meter showed no lack of heat.",
    "{due} The meter read high, so it may be out.",
    "{van} {due}",
    "{van} The trip may be hiding the fault. {here}",
    "{here} {silent}",
    here,
  ]
}
