import test_tabs { BrowserTab, css }
import ./reading_back { open_at }

with test_tabs

test "the map marks the van's stop, the silent meter and the trip's water in each main" {
  tab = open_at(7, 0)
  expect tab.texts(css(".station.van")) == ["Hill School"]
  expect tab.texts(css(".station.silent")) == ["Almshouses"]

  // The trip's water lies from 534,970 to 620,424 liters out, and this main from 530,000 to
  // 670,000.
  expect tab.attribute(css("#main-observatory .slug"), "d") == "M299.7 28L329 28"
  expect tab.count(css(".map .slug")) == 4
}

test "a building that's chosen on the map is traced along its route" {
  tab = open_at(7, 0)
  tab.click(css(".station text", text: "Customs House"))
  expect tab.has_text(css(".trace h2"), "Customs House read")
  expect tab.count(css(".main.traced")) == 3
  expect tab.count(css("#main-town_baths.traced, #main-ropewalk.traced")) == 2
}

fn drawn(tab: BrowserTab, building: Building, part: Str, attribute: Str) -> Text {
  // The stations come after the mains, and there's one of each for every building.
  station = ".station:nth-of-type({Building.all.size + Int(building) + 1})"
  expect tab.texts(css(station)) == [building.title]
  tab.attribute(css("{station} {part}"), attribute) else panic("{part} has no {attribute}")
}

fn center(tab: BrowserTab, building: Building, part: Str) -> Text {
  ["cx", "cy"].map(axis => drawn(tab, building, part, axis)).join(" ")
}

test "each main joins the dot upstream to its building's, which has the name and the halo" {
  tab = open_at(7, 0)
  for building in Building.all {
    dot = center(tab, building, ".dot")
    start = network.upstream(building).map(before => center(tab, before, ".dot")) else "16 98"
    expect tab.attribute(css("#main-{building.name} path:first-child"), "d") == "M{start}L{dot}"
    expect center(tab, building, ".halo") == dot
    expect drawn(tab, building, "text", "x") == drawn(tab, building, ".dot", "cx")
  }
}

test "a trip's water follows a main that slopes" {
  // Its front is 143,594 liters out, which is 63% of the way from the Library to the Corn Mill.
  expect open_at(5, 30).attribute(css("#main-corn_mill .slug"), "d") == "M112 98L143.53 53.86"
}
