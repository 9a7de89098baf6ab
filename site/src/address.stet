// How the page's address names a moment: its minute, and the trace and the complaint that are open.
import router
import ./clock { DayMinute }
import ./complaint { Complaint, usual_since }
import ./log { Log }
import ./network { Building }
import ./tracing { Traced }

// The page opens with the morning's trip on its way, and the rush still to come.
const opening_minute = clock.at(5, 30)

pub fn of(minute: DayMinute, traced: Traced?, taken: Complaint?) -> Href {
  var query = "?at={clock.text(minute)}"
  if taken is some(shown) {
    // Anything may have been typed. Only a colon is left unescaped, so that a time can be read.
    since = shown.since.percent_encode().replace("%3A", ":")
    query += "&complaint={shown.building.name}&since={since}"
  }

  if traced is some(shown) { query += "&trace={shown.building.name}" }
  if traced?.past_reading is some(read_at) { query += "&reading={clock.text(read_at)}" }
  safe_href(query) else panic("a query is always a safe link")
}

pub fn read_minute() -> DayMinute { clock.parse(router.query("at") else "") else opening_minute }

pub fn read_complaint(now: DayMinute) -> Complaint? {
  building = try Building.from_name(try router.query("complaint"))
  Complaint { building, since: router.query("since") else clock.text(usual_since(now)) }
}

pub fn read_trace(played: Log) -> Traced? {
  building = try Building.from_name(try router.query("trace"))
  Traced { building, past_reading: read_past_reading(played, building) }
}

// An address can name any minute, but only a reading that has been played can be traced.
fn read_past_reading(played: Log, building: Building) -> DayMinute? {
  minute = try clock.parse(try router.query("reading"))
  was_sent = minute <= played.now() and played.entries[minute].readings.has(building)
  if was_sent { minute } else { none }
}
