// A complaint's minutes, added up by whether the building had its heat and who pays if it didn't.
import ./clock { span }
import ./spells { Spell }

// `unjudged` has the minutes in which the meter was silent or read high. Those show neither a lack
// of heat nor good heat.
pub type Tally { own_fault: Int = 0, trip: Int = 0, good: Int = 0, unjudged: Int = 0 }

pub fn Tally.new(found: [Spell]) -> Tally {
  var tally = Tally {}
  for spell in found {
    minutes = spell.end - spell.start
    match spell.status {
      :van_called_for => tally.own_fault += minutes
      :cool_from_trip => tally.trip += minutes
      :as_expected => tally.good += minutes
      :reads_high | :silent | :silent_in_trip => tally.unjudged += minutes
    }
  }

  tally
}

fn Tally.minutes(self) -> Int { @own_fault + @trip + @good + @unjudged }

// It's rounded down, so that a single bad minute in a day keeps it under 100.
fn Tally.good_percent(self) -> Int { @good * 100 / @minutes() }

fn Tally.shortage(self) -> Text? {
  short = "Short of heat for {span(@own_fault + @trip)}"
  match (@own_fault, @trip) {
    (0, 0) => none
    (_, 0) => "{short}, from its own fault."
    (0, _) => "{short}, from a trip."
    else => "{short}: {span(@own_fault)} from its own fault, and {span(@trip)} from a trip."
  }
}

fn Tally.the_rest(self) -> Text {
  if @unjudged == 0 { return "Good heat for {@good_percent()}% of the time." }
  if @unjudged == @minutes() { return "None of that time can be judged." }

  unknown = "The other {span(@unjudged)} can’t be judged."
  if @good == 0 { return unknown }
  "Good heat for at least {@good_percent()}% of the time. {unknown}"
}

pub fn Tally.text(self) -> Text {
  shortage = @shortage() else return @the_rest()
  "{shortage} {@the_rest()}"
}
