// Time is counted in whole minutes from 18:00 on the evening before the day that's replayed. The
// log starts that early because the water that arrives at midnight left the plant hours before.

pub const midnight = 6 * 60
pub const last_minute = midnight + minutes_a_day - 1

const minutes_a_day = 24 * 60

// A minute of the day itself, from 00:00 to 23:59.
pub type DayMinute = Int where midnight <= it <= last_minute

pub fn at(hour: Int, minute: Int) -> Int { midnight + hour * 60 + minute }

pub fn within_day(minute: Int) -> DayMinute { minute.clamp(midnight, last_minute) }

// The time as a clock shows it, such as "07:05", whichever day it falls on.
pub fn text(minute: Int) -> Text {
  of_day = (minute - midnight).floor_mod(minutes_a_day)
  "{(of_day / 60).zero_pad(2)}:{(of_day % 60).zero_pad(2)}"
}

pub fn parse(time: Str) -> DayMinute? {
  (hours, some(minutes)) = time.cut(':') else return none
  (hour, minute) = (try hours.to_int(), try minutes.to_int())
  if 0 <= hour < 24 and 0 <= minute < 60 { at(hour, minute) } else { none }
}

// A length of time, such as "45 min" or "2 h 05 min".
pub fn span(minutes: Int) -> Text {
  if minutes < 60 { return "{minutes} min" }
  "{minutes / 60} h {(minutes % 60).zero_pad(2)} min"
}

expect text(at(7, 5)) == "07:05"
expect [0, midnight - 1, midnight].map(text) == ["18:00", "23:59", "00:00"]
expect [last_minute, last_minute + 11].map(text) == ["23:59", "00:10"]
expect [1, 59, 60, 125].map(span) == ["1 min", "59 min", "1 h 00 min", "2 h 05 min"]
expect parse("07:05") == at(7, 5)
expect parse(each("", "7", "24:00", "07:60", "-1:00", "noon:00")) is none
