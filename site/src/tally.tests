import ./asking { library_is_told, told }
import ./clock { at }
import ./samples { library_reads, steady, tripped }
import ./winter_day { invented_day }

test "one short minute in a whole day keeps the share under 100%" {
  readings = List.filled(1_439, 794) + [700]
  expect library_is_told(readings.flat_map(library_reads), at(0, 0)).total
    == "Short of heat for 1 min, from its own fault. Good heat for 99% of the time."
}

test "a held call is the building's own fault, though it began before the complaint" {
  // The trip's water is at the Library from 00:18 through 00:22.
  entries = tripped(5) + steady(12) + [700, 496, 496].flat_map(library_reads)
  expect library_is_told(entries, at(0, 18)).total
    == "Short of heat for 2 min, from its own fault. Good heat for 0% of the time."
}

test "a fault that begins in a trip's water shares that water's minutes with the trip" {
  entries = tripped(5) + steady(13) + [496, 496, 450, 496, 496, 794].flat_map(library_reads)
  expect library_is_told(entries, at(0, 18)).total
    == "Short of heat for 5 min: 3 min from its own fault, and 2 min from a trip. "
      + "Good heat for 16% of the time."
}

test "a silent minute is neither short nor good, even in a trip's water or in the middle of a fault" {
  day = Log(invented_day())

  // Almshouses is silent from 05:08 until 08:25, and the hotel from 14:50 until 15:35.
  expect told(day, :almshouses, at(6, 0), at(7, 50)).total == "None of that time can be judged."
  expect told(day, :almshouses, at(5, 0), at(8, 59)).total
    == "Good heat for at least 17% of the time. The other 3 h 17 min can’t be judged."
  expect told(day, :ferry_hotel, at(14, 10), at(15, 10)).total
    == "Short of heat for 40 min, from its own fault. The other 21 min can’t be judged."
  expect told(day, :ferry_hotel, at(13, 0), at(16, 59)).total
    == "Short of heat for 2 h 59 min, from its own fault. Good heat for at least 6% of the time. "
      + "The other 45 min can’t be judged."
}

test "a high reading is neither short nor good" {
  entries = [794, 794, 794, 830].flat_map(library_reads)
  expect library_is_told(entries, at(0, 0)).total
    == "Good heat for at least 75% of the time. The other 1 min can’t be judged."
  expect library_is_told(entries, at(0, 3)).total == "None of that time can be judged."
}
