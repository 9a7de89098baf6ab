// The invented town of Eldwick, where three mains branch out from one plant.
//
// Each pipe takes a fixed share of the plant's flow. So a building's distance can be given as a
// volume: the liters that the plant has to pump behind a drop of water to push it there.

pub const far_end = 720_000

pub type Distance = Int where 1 <= it <= far_end

pub table Building | title: Str      | distance: Distance {
  town_baths       | "Town Baths"    | 45_000
  library          | "Library"       | 90_000
  ropewalk         | "Ropewalk"      | 130_000
  corn_mill        | "Corn Mill"     | 175_000
  market_hall      | "Market Hall"   | 215_000
  customs_house    | "Customs House" | 260_000
  almshouses       | "Almshouses"    | 305_000
  infirmary        | "Infirmary"     | 350_000
  ferry_hotel      | "Ferry Hotel"   | 395_000
  hill_school      | "Hill School"   | 440_000
  net_lofts        | "Net Lofts"     | 485_000
  beacon_flats     | "Beacon Flats"  | 530_000
  heron_court      | "Heron Court"   | 575_000
  pier_cottages    | "Pier Cottages" | 620_000
  observatory      | "Observatory"   | 670_000
  fell_view        | "Fell View"     | 720_000
}

// The buildings are listed nearest first, which is the order of the board.
claim every a: Building {
  every b: Building { (Int(a) < Int(b)) == (a.distance < b.distance) }
}

// The building that the water passes just before this one. It's none next to the plant.
pub table upstream(building: Building) -> Building? {
  :town_baths                => none
  :library or :ropewalk      => Building.town_baths
  :corn_mill or :market_hall => Building.library
  :infirmary                 => Building.market_hall
  :heron_court               => Building.infirmary
  :fell_view                 => Building.heron_court
  :almshouses                => Building.corn_mill
  :hill_school               => Building.almshouses
  :beacon_flats              => Building.hill_school
  :observatory               => Building.beacon_flats
  :customs_house             => Building.ropewalk
  :ferry_hotel               => Building.customs_house
  :net_lofts                 => Building.ferry_hotel
  :pier_cottages             => Building.net_lofts
}

claim every building: Building {
  if upstream(building) is some(before) { before.distance < building.distance }
}

// The buildings that water passes on its way from the plant, ending with this one.
pub fn route(building: Building) -> List<Building> {
  claim result.last() == building
  claim every stop in result { stop.distance <= building.distance }
  claim upstream(result[0]) is none
  claim every i in 1..result.size { upstream(result[i]) == result[i - 1] }

  before = upstream(building) else return [building]
  route(before) + [building]
}

expect route(:town_baths) == [:town_baths]
expect route(:hill_school) == [:town_baths, :library, :corn_mill, :almshouses, :hill_school]
