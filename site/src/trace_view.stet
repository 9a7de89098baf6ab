// The panel that follows one reading back to its departure.
import icons { Icon }
import ./clock
import ./history
import ./log { Log }
import ./network { Building }
import ./trace_chart_view { TraceChart }
import ./tracing { Sample, Trace, Traced }
import ./words { degrees }

// A past reading is shown as it stood in its own minute.
pub view TracePanel(log: Log, traced: Traced, on.close) {
  if traced.past_reading is some(minute) {
    <TracedReading
      log={log.until(minute)}
      building={traced.building}
      is_past
      on.close={on.close()}
    />
  } else {
    <TracedReading log={log} building={traced.building} on.close={on.close()}/>
  }
}

// The building's last reading in this log. A past one is told as history, with no orders.
view TracedReading(log: Log, building: Building, is_past: Bool = false, on.close) {
  live found = tracing.latest(log, building)

  <section id="trace" class="panel trace" aria-label="Trace">
    <header>
      <h2 id="trace-heading" tabindex="-1">
        {building.title}
        if @found is some(shown) {
          <span>
            if shown.meter.is_silent() { " last" }
            " read {degrees(shown.reading.temperature)} at {clock.text(shown.reading.minute)}"
          </span>
        }
      </h2>
      <button class="ghost icon small" aria-label="Close the trace" on.click={on.close()}>
        <Icon name={icons.x}/>
      </button>
    </header>
    if @found is some(shown) {
      <p id="story" class="story">
        "{shown.story()} "
        <strong class.cold={shown.meter.needs_van()}>
          {if is_past { shown.past_status() } else { shown.conclusion(log.now()) }}
        </strong>
      </p>
      <TraceChart log={log} shown={shown} on.pick={history.revisit(value, building)}/>
      <Stops shown={shown}/>
    } else {
      <p id="story" class="story">
        "This meter has sent nothing today, so there’s no reading to trace."
      </p>
    }
  </section>
}

view Stops(shown: Trace) {
  <ol class="stops" aria-label="Where this water has been">
    <StopRow minute={shown.journey.left} building={none} sample={:measured(shown.journey.left_at)}/>
    for stop in shown.stops {
      <StopRow minute={stop.minute} building={stop.building} sample={stop.sample}/>
    }
    <StopRow
      minute={shown.reading.minute}
      building={shown.building}
      sample={:measured(shown.reading.temperature)}
    />
  </ol>
}

// With no building, it's the plant. The replay can't go back to the evening before.
view StopRow(minute: Int, building: Building?, sample: Sample) {
  is_yesterday = minute < clock.midnight

  <li>
    <button class="plain" disabled={is_yesterday} on.click={history.revisit(minute, building)}>
      <b>"{clock.text(minute)} "</b>
      <span>
        "{building?.title else "Left the plant"} "
        if is_yesterday { <small>"yesterday "</small> }
      </span>
      match sample {
        :measured(temperature) => <span>{degrees(temperature)}</span>
        :between_readings => <small>"between readings"</small>
        :no_reading => <small>"no reading"</small>
      }
    </button>
  </li>
}
