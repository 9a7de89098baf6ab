// How temperatures and statuses are written, and the sentences that more than one part of the page
// says.
import ./clock
import ./log { Tenths }
import ./meters { Meter, Shortfall, Verdict }
import ./network { Building }
import ./spells { Status }

pub fn degrees(tenths: Tenths) -> Text {
  sign = if tenths < 0 { "−" } else { "" }
  "{sign}{tenths.abs() / 10}.{tenths.abs() % 10}°"
}

expect [794, 0, -5, -95].map(degrees) == ["79.4°", "0.0°", "−0.5°", "−9.5°"]

// What a building's line says under "Status".
pub fn line_label(meter: Meter, now: Int) -> Text {
  match meter {
    :reporting(_, verdict) => verdict_label(verdict)
    :silent(some(last)) => "Silent {clock.span(now - last.minute)}"
    :silent(none) => "Silent all day"
  }
}

expect line_label(:silent(none), clock.midnight) == "Silent all day"

table verdict_label(verdict: Verdict) -> Str {
  :as_expected                  => "As expected"
  :cooled_by_trip               => "Cool from trip"
  :cold_by_itself or :call_held => "Send the van"
  :too_warm                     => "Reads high"
}

// A spell is history, so it gives no orders about the van.
pub table spell_label(status: Status) -> Str {
  :as_expected    => verdict_label(:as_expected)
  :cool_from_trip => verdict_label(:cooled_by_trip)
  :van_called_for => "Van called for"
  :reads_high     => verdict_label(:too_warm)
  :silent         => "Silent"
  :silent_in_trip => "Silent, in a trip’s water"
}

pub fn held_call(building: Building) -> Text {
  "{building.title} read colder than it should, and the trip may be hiding that."
}

// What's said of a silence, and then of the short reading before it, if there was one.
pub fn with_history(silence: Str, last_shortfall: Shortfall?) -> Text {
  last = last_shortfall else return silence
  "{silence} Its last reading, at {clock.text(last.minute)}, was {degrees(last.amount)} colder "
    + "than it should have been."
}
