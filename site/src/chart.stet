// The geometry that the page's drawings share.

// Maps values from `low` to `high` onto positions from `from` to `to`.
pub data Scale { low: Int, high: Int, from: F64, to: F64 }

pub fn Scale.place(self, value: Int) -> F64 {
  position = @from + (@to - @from) * F64(value - @low) / F64(@high - @low)
  (position * 100.0).round() / 100.0
}

// The nearest value on the scale to a position.
pub fn Scale.value_at(self, position: F64) -> Int {
  value = F64(@low) + F64(@high - @low) * (position - @from) / (@to - @from)
  value.round().to_int_clamped(@low, @high)
}

// An SVG path through each minute's value. It breaks where there's none, and doesn't guess.
pub fn path(x: Scale, y: Scale, first: Int, last: Int, value_at: fn(Int) -> Int?) -> Text {
  var steps = "", is_drawing = false
  for minute in first..=last {
    found = value_at(minute)
    if found is some(value) {
      steps.add(if is_drawing { "L" } else { "M" })
      steps.add("{x.place(minute)} {y.place(value)}")
    }

    is_drawing = found is not none
  }

  steps
}

test "a path leaves a gap for a minute that has no value" {
  x = Scale { low: 0, high: 4, from: 0.0, to: 10.0 }
  y = Scale { low: 0, high: 10, from: 100.0, to: 0.0 }
  values: List<Int?> = [1, 2, none, 4, 10]
  expect path(x, y, 0, 4, minute => values[minute]) == "M0 90L2.5 80M7.5 60L10 0"
}
