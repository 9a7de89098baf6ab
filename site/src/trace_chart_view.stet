// The last few hours at the plant and at one building, with a line from departure to arrival.
import ./chart { Scale }
import ./clock
import ./log { Log }
import ./tracing { Trace }
import ./water

const width = 380.0
const usual_minutes = 300
const plant_lane = Scale { low: 350, high: 900, from: 70.0, to: 15.0 }
const building_lane = Scale { low: 350, high: 900, from: 150.0, to: 95.0 }

// A click sends the minute that's under the pointer. Screen readers skip the chart, since the trace
// is given in words as well, and the timeline reaches the same minutes.
pub view TraceChart(log: Log, shown: Trace, on.pick: Int) {
  live across = time_scale(log.now(), shown.journey.left)

  <svg
    class="trace-chart"
    viewBox="0 0 {width} 168"
    role="presentation"
    aria-hidden="true"
    on.click={on.pick(@across.value_at(clicked_x(event)))}
  >
    for hour in @across.low.ceil_div(60)..=@across.high / 60 {
      x = @across.place(hour * 60)
      <line class="grid" x1={x} x2={x} y1="14" y2="153"/>
      <text class="tick" x={x} y="165">{clock.text(hour * 60)}</text>
    }
    <Curves log={log} shown={shown} across={@across}/>
    <Crossing shown={shown} across={@across}/>
    <text x="0" y="10">"Leaving the plant"</text>
    <text x="0" y="90">"At {shown.building.title}, with what it should be in gray"</text>
  </svg>
}

// A click's position is rounded down to a pixel, which is about a minute, so take the pixel's
// middle.
fn clicked_x(click: PointerEvent) -> F64 { (click.x + 0.5) * width / click.width }

// The chart reaches further back when it has to, as for an old reading from a silent meter.
fn time_scale(now: Int, left: Int) -> Scale {
  Scale {
    low: max(0, min(now - usual_minutes, left - 20)),
    high: now,
    from: 15.0,
    to: width - 15.0,
  }
}

view Curves(log: Log, shown: Trace, across: Scale) {
  building = shown.building
  today = max(across.low, clock.midnight)
  supplied =
    chart.path(across, plant_lane, across.low, across.high, minute => log.entries[minute].supply)
  expected = chart.path(
    across,
    building_lane,
    today,
    across.high,
    minute => water.journey(log, building.distance, minute).expected,
  )
  measured = chart.path(
    across,
    building_lane,
    today,
    across.high,
    minute => log.entries[minute].readings.get(building),
  )

  <path class="curve supplied" d={supplied}/>
  <path class="curve expected" d={expected}/>
  <path class="curve measured" d={measured}/>
}

view Crossing(shown: Trace, across: Scale) {
  (x1, y1) = (across.place(shown.journey.left), plant_lane.place(shown.journey.left_at))
  (x2, y2) = (across.place(shown.reading.minute), building_lane.place(shown.reading.temperature))

  <g class="crossing">
    <line x1={x1} y1={y1} x2={x2} y2={y2}/>
    <circle cx={x1} cy={y1} r="3.5"/>
    <circle cx={x2} cy={y2} r="3.5"/>
  </g>
}
