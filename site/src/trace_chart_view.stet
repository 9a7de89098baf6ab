// The last few hours at the plant and at one building, with a line from departure to arrival.
import ./chart { Scale }
import ./clock
import ./log { Log, Tenths }
import ./network { Building }
import ./tracing { Trace }
import ./water
import ./words { degrees }

const width = 380.0
const usual_minutes = 300

// The temperatures' labels have this much room to the left of x = 0.
const gutter = 15.0

// The chart's two halves, which span the same temperatures.
type Lanes { plant: Scale, building: Scale }

// A click sends the minute that's under the pointer. Screen readers skip the chart, since the trace
// is given in words as well, and the timeline reaches the same minutes.
pub view TraceChart(log: Log, shown: Trace, on.pick: Int) {
  live across = time_scale(log.now(), shown.journey.left)
  live lanes = lanes_to_fit(log, shown.building, @across)

  <svg
    class="trace-chart"
    viewBox="{-gutter} 0 {gutter + width} 168"
    role="presentation"
    aria-hidden="true"
    on.click={on.pick(@across.value_at(clicked_x(event)))}
  >
    for hour in @across.low.ceil_div(60)..=@across.high / 60 {
      x = @across.place(hour * 60)
      <line class="grid" x1={x} x2={x} y1="14" y2="153"/>
      <text class="tick" x={x} y="165">{clock.text(hour * 60)}</text>
    }
    <Temperatures across={@across} lane={@lanes.plant}/>
    <Temperatures across={@across} lane={@lanes.building}/>
    <Curves log={log} shown={shown} across={@across} lanes={@lanes}/>
    <Crossing shown={shown} across={@across} lanes={@lanes}/>
    <text x="15" y="10">"Leaving the plant"</text>
    <text x="15" y="90">"At {shown.building.title}, with what it should be in gray"</text>
  </svg>
}

// A click's position is rounded down to a pixel, which is about a minute, so take the pixel's
// middle.
fn clicked_x(click: PointerEvent) -> F64 {
  (click.x + 0.5) * (gutter + width) / click.width - gutter
}

// The chart reaches further back when it has to, as for an old reading from a silent meter.
fn time_scale(now: Int, left: Int) -> Scale {
  Scale {
    low: max(0, min(now - usual_minutes, left - 20)),
    high: now,
    from: 15.0,
    to: width - 15.0,
  }
}

// Each half runs from 35° to 90°, or further if it has to, so that a wild reading is never drawn
// against the other half's labels.
fn lanes_to_fit(log: Log, building: Building, across: Scale) -> Lanes {
  var drawn = List<Tenths>()
  for minute in across.low..=across.high {
    drawn.push(log.entries[minute].supply)
    if minute < clock.midnight { continue }
    drawn.push(water.journey(log, building.distance, minute).expected)
    if log.entries[minute].readings.get(building) is some(reading) { drawn.push(reading) }
  }

  var plant = Scale { low: 350, high: 900, from: 70.0, to: 15.0 }
  for temperature in drawn {
    plant.low = min(plant.low, temperature)
    plant.high = max(plant.high, temperature)
  }

  Lanes { plant, building: Scale { ..plant, from: 150.0, to: 95.0 } }
}

// There's a label every 20°, or every multiple of that where they'd be crowded.
view Temperatures(across: Scale, lane: Scale) {
  step = 200 * (lane.high - lane.low).ceil_div(700)

  <g class="temperatures">
    for mark in lane.low.ceil_div(step)..=lane.high / step {
      y = lane.place(mark * step)
      <line x1={across.from} x2={across.to} y1={y} y2={y}/>
      <text x={across.from - 4.0} y={y}>{degrees(mark * step).replace(".0", "")}</text>
    }
  </g>
}

view Curves(log: Log, shown: Trace, across: Scale, lanes: Lanes) {
  building = shown.building
  today = max(across.low, clock.midnight)
  supplied =
    chart.path(across, lanes.plant, across.low, across.high, minute => log.entries[minute].supply)
  expected = chart.path(
    across,
    lanes.building,
    today,
    across.high,
    minute => water.journey(log, building.distance, minute).expected,
  )
  measured = chart.path(
    across,
    lanes.building,
    today,
    across.high,
    minute => log.entries[minute].readings.get(building),
  )

  <path class="curve supplied" d={supplied}/>
  <path class="curve expected" d={expected}/>
  <path class="curve measured" d={measured}/>
}

view Crossing(shown: Trace, across: Scale, lanes: Lanes) {
  (x1, y1) = (across.place(shown.journey.left), lanes.plant.place(shown.journey.left_at))
  (x2, y2) = (across.place(shown.reading.minute), lanes.building.place(shown.reading.temperature))

  <g class="crossing">
    <line x1={x1} y1={y1} x2={x2} y2={y2}/>
    <circle cx={x1} cy={y1} r="3.5"/>
    <circle cx={x2} cy={y2} r="3.5"/>
  </g>
}
