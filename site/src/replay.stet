// Where the replay has got to. The whole day is private to this module, so the views can only see
// the part of it that has been played.
import ./board { Board }
import ./clock { DayMinute }
import ./winter_day

// The page opens with the morning's trip on its way, and the rush still to come.
const opening_minute = clock.at(5, 30)

live whole_day = winter_day.whole_log()

pub var now: DayMinute = opening_minute

pub live played = @whole_day.until(@now)
pub live arrivals = Board(@played)
