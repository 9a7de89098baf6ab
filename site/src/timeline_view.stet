// The plant's day so far, drawn along the slider that scrubs through it. The rest is left blank.
import ./chart { Scale }
import ./clock { DayMinute }
import ./log { Boiler, Log }
import ./scrubber_view { Scrubber }
import ./trips
import ./words { degrees }

const across = Scale { low: clock.midnight, high: clock.last_minute, from: 0.0, to: 100.0 }
const supply_lane = Scale { low: 500, high: 900, from: 44.0, to: 4.0 }
const flow_lane = Scale { low: 0, high: 8_000, from: 100.0, to: 50.0 }

pub view Timeline(log: Log, on.scrub: Int) {
  live now = log.now()

  <section class="timeline" aria-label="The plant so far">
    <PlantFigures log={log}/>
    <Scrubber now={@now} on.scrub={on.scrub(value)}>
      <PlantChart log={log}/>
      for hour in 0..24 by 3 {
        <small class="hour-line" style.left="{across.place(clock.at(hour, 0))}%">
          {clock.text(clock.at(hour, 0))}
        </small>
      }
      if @now < clock.at(12, 0) {
        <small class="unplayed">
          "Still to come. " <span class="wide-only">"Press Play, or drag to any minute."</span>
        </small>
      }
      <div class="playhead" style.left="{across.place(@now)}%"></div>
    </Scrubber>
  </section>
}

view PlantFigures(log: Log) {
  entry = log.latest()

  <dl>
    <div class.cold={entry.boiler != :steady}>
      <dt>{supply_label(entry.boiler)}</dt>
      <dd>{degrees(entry.supply)}</dd>
    </div>
    <div>
      <dt>"Flow"</dt>
      <dd>"{(entry.flow * 60 + 500) / 1_000}" <small>" m³/h"</small></dd>
    </div>
  </dl>
}

table supply_label(boiler: Boiler) -> Str {
  :steady     => "Leaving the plant"
  :tripped    => "Boiler tripped"
  :recovering => "Boiler recovering"
}

view PlantChart(log: Log) {
  now = log.now()
  supply =
    chart.path(across, supply_lane, clock.midnight, now, minute => log.entries[minute].supply)
  flow = chart.path(across, flow_lane, clock.midnight, now, minute => log.entries[minute].flow)

  <svg viewBox="0 0 100 100" preserveAspectRatio="none" aria-hidden="true">
    <path class="flow-area" d="{flow}V100H0Z"/>
    for trip in trips.find(log) key trip.start {
      <path
        class="trip-band"
        d="M{across.place(trip.start)} 0V100H{across.place(trip.end else now)}V0Z"
      />
    }
    <path class="curve" d={flow}/>
    <path class="curve supply" d={supply}/>
  </svg>
}
