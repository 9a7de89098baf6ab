import ./asking { library_is_told, told }
import ./clock { at }
import ./log { Entry }
import ./samples { library_reads, steady, tripped }
import ./winter_day { invented_day }

const no_lack = "The meter showed no lack of heat."

test "a trip's water is spoken of while it's there, and for as long as the complaint takes it in" {
  day = Log(invented_day())
  water = "Water from the 04:45 trip, about 49.7° at its coldest,"
  expect told(day, :heron_court, at(6, 0), at(7, 0)).answer
    == "{water} has been there since 06:54, and clears at 07:06 if the flow holds."
  expect told(day, :heron_court, at(7, 5), at(7, 6)).answer == "{water} was there 06:54–07:06."
  expect told(day, :heron_court, at(7, 6), at(7, 6)).answer == no_lack
}

test "until the boiler is steady, a trip has only a coldest so far, and no clearing time" {
  day = Log(invented_day())
  expect told(day, :fell_view, at(4, 0), at(4, 44)).answer == no_lack
  expect told(day, :fell_view, at(4, 0), at(4, 50)).answer
    == "Water from the 04:45 trip, about 57.3° at its coldest so far, is due at 08:46 if the flow "
      + "holds. {no_lack}"
  expect told(day, :town_baths, at(4, 30), at(5, 2)).answer
    == "Water from the 04:45 trip, about 53.8° at its coldest so far, has been there since 05:01."
  expect told(day, :town_baths, at(4, 30), at(5, 12)).answer.contains("coldest so far, has been")
  expect told(day, :town_baths, at(4, 30), at(5, 13)).answer.contains("coldest, has been")
}

test "a call has its real times, and is left out once it ended before the complaint's first minute" {
  day = Log(invented_day())
  expect told(day, :hill_school, at(8, 0), at(9, 18)).answer
    == "A job for the van, called for since 06:09."
  expect told(day, :hill_school, at(9, 18), at(9, 19)).answer
    == "The van was called for 06:09–09:19."
  expect told(day, :hill_school, at(9, 19), at(9, 19)).answer == no_lack
}

test "a call that stands comes before one that has ended, and a past silence recalls no reading" {
  expect told(Log(invented_day()), :ferry_hotel, at(14, 0), at(16, 0)).answer
    == "A job for the van, called for since 15:35. The van was called for 13:04–14:50. "
      + "The meter was silent for some of that time, so a fault can’t be ruled out."
}

test "a short last reading is recalled even if it's from before the complaint" {
  expect told(Log(invented_day()), :ferry_hotel, at(15, 0), at(15, 10)).answer
    == "The meter was silent for all of that time, so a fault can’t be ruled out. "
      + "Its last reading, at 14:49, was 11.1° colder than it should have been."
}

test "a call that began in a trip's water began with its short reading" {
  entries = tripped(5) + steady(13) + [496, 450, 496, 496].flat_map(library_reads)
  expect library_is_told(entries, at(0, 21)).answer
    .starts_with("A job for the van, called for since 00:19. The trip may be hiding the fault. ")
}

test "a call began no earlier than midnight" {
  log = Log(steady(clock.midnight - 2) + List.filled(4, 700).flat_map(library_reads))
  expect Answer(log, :library, at(0, 1)).text() == "A job for the van, called for since 00:00."
}

test "of two departures that are as cold, the figure is the earlier one's" {
  // The first takes 18 minutes, and the second would take 45, and arrive at 49.1 degrees.
  slow = [Entry { flow: 2_000, supply: 500, boiler: :tripped }]
  entries = tripped(1) + List.filled(17, Entry { flow: 5_000, supply: 600, boiler: :recovering })
  expect library_is_told(entries + slow, at(0, 18)).answer
    .contains("about 49.6° at its coldest so far")
}

test "a trip whose water went by between two minutes was never there" {
  // Both its front and the steady water behind it have been pumped 90,000 liters at 00:19.
  entries = [Entry { flow: 2_000, supply: 500, boiler: :tripped }] + steady(18)
  expect library_is_told(entries, at(0, 18)).answer.contains("is due at 00:19")
  expect library_is_told(entries + library_reads(794), at(0, 18)).answer
    == "The meter was silent for some of that time, so a fault can’t be ruled out."
}
