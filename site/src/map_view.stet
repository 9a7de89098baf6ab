// A diagram of the network, to show where a trip's water is and where the van has to go.
import ./board { Board, Line }
import ./chart { Scale }
import ./network { Building }

// `label` is how far below the building its name goes.
data Spot { x: F64, y: F64, label: F64 }

const above = -11.0
const below = 19.0
const plant = Spot { x: 16.0, y: 98.0, label: 22.0 }

table spot(building: Building) -> Spot {
  :corn_mill     => Spot { x: 162.0, y: 28.0, label: above }
  :almshouses    => Spot { x: 208.0, y: 28.0, label: below }
  :hill_school   => Spot { x: 254.0, y: 28.0, label: above }
  :beacon_flats  => Spot { x: 298.0, y: 28.0, label: below }
  :observatory   => Spot { x: 346.0, y: 28.0, label: above }
  :town_baths    => Spot { x: 60.0, y: 98.0, label: above }
  :library       => Spot { x: 112.0, y: 98.0, label: below }
  :market_hall   => Spot { x: 176.0, y: 98.0, label: above }
  :infirmary     => Spot { x: 232.0, y: 98.0, label: below }
  :heron_court   => Spot { x: 298.0, y: 98.0, label: above }
  :fell_view     => Spot { x: 354.0, y: 98.0, label: below }
  :ropewalk      => Spot { x: 108.0, y: 165.0, label: below }
  :customs_house => Spot { x: 166.0, y: 165.0, label: above }
  :ferry_hotel   => Spot { x: 226.0, y: 165.0, label: below }
  :net_lofts     => Spot { x: 276.0, y: 165.0, label: above }
  :pier_cottages => Spot { x: 336.0, y: 165.0, label: below }
}

// The board says all of this in words, and has a button for each building.
pub view NetworkMap(board: Board, traced: Building?, on.choose: Building) {
  live route: List<Building> = if traced is some(building) { network.route(building) } else { [] }

  <svg class="map" viewBox="0 0 380 190" aria-hidden="true">
    for building in Building.all {
      <Main board={board} to={building} is_traced={@route.has(building)}/>
    }
    <rect x={plant.x - 8.0} y={plant.y - 8.0} width="16" height="16"/>
    <text x={plant.x} y={plant.y + plant.label}>"Plant"</text>
    for line in board.lines {
      <Station
        line={line}
        is_traced={traced == line.building}
        on.choose={on.choose(line.building)}
      />
    }
  </svg>
}

// The length of pipe that ends at a building.
view Main(board: Board, to: Building, is_traced: Bool) {
  from = network.upstream(to)
  (start, end) = (from.map(building => spot(building)) else plant, spot(to))
  x = Scale { low: from?.distance else 0, high: to.distance, from: start.x, to: end.x }
  y = Scale { ..x, from: start.y, to: end.y }

  <g id="main-{to.name}" class="main" class.traced={is_traced}>
    <path d="M{start.x} {start.y}L{end.x} {end.y}"/>
    for i, slug in board.slugs key i {
      part = slug.between(x.low, x.high) else continue
      <path
        class="slug"
        d="M{x.place(part.back)} {y.place(part.back)}L{x.place(part.front)} {y.place(part.front)}"
      />
    }
  </g>
}

view Station(line: Line, is_traced: Bool, on.choose) {
  at = spot(line.building)

  <g
    class="station"
    class.traced={is_traced}
    class.van={line.meter.needs_van()}
    class.silent={line.meter.is_silent()}
    role="presentation"
    on.click={on.choose()}
  >
    <circle class="halo" cx={at.x} cy={at.y} r="11"/>
    <circle class="dot" cx={at.x} cy={at.y} r="5"/>
    <text x={at.x} y={at.y + at.label}>{line.building.title}</text>
  </g>
}
