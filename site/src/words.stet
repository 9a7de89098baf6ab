// How figures and verdicts are put into words, wherever on the page they appear.
import ./clock
import ./log { Tenths }
import ./meters { Meter, Shortfall, Verdict }
import ./network { Building }

pub fn degrees(tenths: Tenths) -> Text {
  sign = if tenths < 0 { "−" } else { "" }
  "{sign}{tenths.abs() / 10}.{tenths.abs() % 10}°"
}

expect [794, 0, -5, -95].map(degrees) == ["79.4°", "0.0°", "−0.5°", "−9.5°"]

pub fn status(meter: Meter, now: Int) -> Text {
  match meter {
    :reporting(_, verdict) => verdict_label(verdict)
    :silent(some(last)) => "Silent {clock.span(now - last.minute)}"
    :silent(none) => "Silent all day"
  }
}

expect status(:silent(none), clock.midnight) == "Silent all day"

table verdict_label(verdict: Verdict) -> Str {
  :as_expected                  => "As expected"
  :cooled_by_trip               => "Cool from trip"
  :cold_by_itself or :call_held => "Send the van"
  :too_warm                     => "Reads high"
}

pub fn held_call(building: Building) -> Text {
  "{building.title} read colder than it should, and the trip may be hiding that."
}

// What's said of a silence, and then of the short reading before it, if there was one.
pub fn with_history(silence: Str, last_shortfall: Shortfall?) -> Text {
  last = last_shortfall else return silence
  "{silence} Its last reading, at {clock.text(last.minute)}, was {degrees(last.amount)} colder "
    + "than it should have been."
}
