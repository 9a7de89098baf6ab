// The board itself, with a line for each building, nearest the plant first.
import fields
import icons { Icon }
import extra/data_table
import ./board { Board, Line }
import ./clock
import ./meters { Meter }
import ./network { Building }
import ./trips { Arrival }
import ./words { degrees }

// The table's rows never change. Each cell looks up its building's line on the present board.
data Row { building: Building }

Row is fields.Fields

pub view BoardTable(board: Board, traced: Building?, on.choose: Building) {
  live rows = Building.all.map(building => Row { building })
  live columns = [
    column("name", "Building"),
    column("pipe", "Water on its way"),
    column("left", "Left plant"),
    column("expected", "Should be", numeric: true),
    column("measured", "Is", numeric: true),
    column("trip", "Boiler trip"),
    column("verdict", "Status"),
  ]
  live table = data_table.table(@rows, row => row.building.name, @columns)

  <data_table.Table table={@table} label="Arrivals" class="board" cards={false}>
    // data_table's own heading can't be given its column's class, which the styles go by.
    view header(_, heading) {
      <th scope="col" class={heading.cell_class}>
        {heading.label}
        if heading.field == "pipe" { <HourLabels board={board}/> }
      </th>
    }

    view row(index, row) {
      line = board.line(row.record.building)
      <data_table.TableRow
        table={@table}
        index={index}
        row={row}
        id="line-{line.building.name}"
        class.van={line.meter.needs_van()}
        class.silent={line.meter.is_silent()}
      >
        view cell(_, field) {
          <Cell
            board={board}
            line={line}
            field={field}
            is_traced={traced == line.building}
            on.choose={on.choose(line.building)}
          />
        }
      </data_table.TableRow>
    }
  </data_table.Table>
}

// No column sorts, since it's the order by distance that makes a trip run down the board.
fn column(field: Literal, label: Str, numeric: Bool = false) -> data_table.Column {
  data_table.column(field, label, numeric: numeric, cell_class: "{field}", has_data: false)
}

view Cell(board: Board, line: Line, field: Str, is_traced: Bool, on.choose) {
  match field {
    "name" => {
      <button
        id="trace-{line.building.name}"
        class="plain row-link"
        aria-label="Trace {line.building.title}"
        aria-expanded={is_traced}
        on.click={on.choose()}
      >
        {line.building.title}
      </button>
    }
    "pipe" => <Pipe board={board} distance={line.building.distance}/>
    "left" => {
      <b>{clock.text(line.journey.left)}</b>
      <small>" {clock.span(line.journey.minutes())} ago"</small>
    }
    "expected" => "{degrees(line.journey.expected)}"
    "measured" => <Measured meter={line.meter}/>
    "trip" => if line.arrival is some(arrival) { <TripNotice arrival={arrival}/> }
    else => {
      if line.meter.needs_van() { <Icon name={icons.truck}/> }
      {words.line_label(line.meter, board.now)}
    }
  }
}

view Measured(meter: Meter) {
  match meter {
    :reporting(reading, _) => <b>{degrees(reading.temperature)}</b>
    :silent(some(last)) => <small>"was {degrees(last.temperature)}"</small>
    :silent(none) => "–"
  }
}

view TripNotice(arrival: Arrival) {
  match arrival {
    :due(minute, first_due) => {
      <b class="cold">"Due {clock.text(minute)}"</b>
      if first_due != minute { <small>" was " <s>{clock.text(first_due)}</s></small> }
    }
    :here(clears) => {
      <b class="arrived">"Here"</b>
      if clears is some(minute) { <small>" until about {clock.text(minute)}"</small> }
    }
    :passed(came, cleared) => <small>"Passed {clock.text(came)}–{clock.text(cleared)}"</small>
  }
}

// The water between the plant, on the left, and a building. All the lines share one scale.
view Pipe(board: Board, distance: Int) {
  <div class="track" style.width="{percent(distance, network.far_end)}%" aria-hidden="true">
    for mark in board.hour_marks if mark.distance < distance {
      <span class="hour" style.left="{percent(mark.distance, distance)}%"></span>
    }
    for i, slug in board.slugs key i {
      part = slug.between(0, distance) else continue
      <span
        class="slug"
        style.left="{percent(part.back, distance)}%"
        style.width="{percent(part.front - part.back, distance)}%"
      ></span>
    }
  </div>
}

view HourLabels(board: Board) {
  <div class="hour-labels" aria-hidden="true">
    for mark in board.hour_marks {
      <span style.left="{percent(mark.distance, network.far_end)}%">{clock.text(mark.left)}</span>
    }
  </div>
}

fn percent(part: Int, whole: Int) -> F64 { F64(part * 1_000 / whole) / 10.0 }
