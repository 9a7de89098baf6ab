// A complaint as the operator has taken it down, and what can be said to it.
import ./answer { Answer }
import ./clock { DayMinute }
import ./log { Log, PhoneCall }
import ./network { Building }

// `since` is kept as it was typed, so it may not be a time.
pub data Complaint { building: Building, since: Text }

pub type Reply = unreadable | not_yet(since: DayMinute) | answered(Answer)

pub fn Complaint.new(building: Building, since: DayMinute) -> Complaint {
  Complaint { building, since: clock.text(since) }
}

// The complaint of a caller who rang in this minute.
pub fn from_phone_call(call: PhoneCall, minute: DayMinute) -> Complaint {
  Complaint(call.from, call.cold_since else usual_since(minute))
}

// An hour ago, but not before midnight.
pub fn usual_since(now: DayMinute) -> DayMinute { clock.within_day(now - 60) }

pub fn Complaint.reply(self, log: Log) -> Reply {
  since = read_time(@since) else return :unreadable
  if since > log.now() { :not_yet(since) } else { :answered(Answer(log, @building, since)) }
}

// The hour may have one digit. The minutes may not, since "06:3" could be half of "06:30".
fn read_time(typed: Str) -> DayMinute? {
  time = typed.trim()
  minute = try clock.parse(time)
  if clock.text(minute) == time.pad_start(5, '0') { minute } else { none }
}

expect read_time(each("06:05", "6:05", " 06:05 ")) == clock.at(6, 5)
expect read_time(each("", "6", "06:", "06:3", "24:00", "06:60", "+6:00", "6:00 pm", "six")) is none

pub fn Reply.text(self) -> Text {
  match self {
    :unreadable => "Give a time such as 06:00."
    :not_yet(since) => "{clock.text(since)} hasn’t come yet."
    :answered(answer) => answer.text()
  }
}
