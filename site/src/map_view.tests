import test_tabs { css }
import ./reading_back { open_at }

with test_tabs

test "the map marks the van's stop, the silent meter and the trip's water in each main" {
  tab = open_at(7, 0)
  expect tab.texts(css(".station.van")) == ["Hill School"]
  expect tab.texts(css(".station.silent")) == ["Almshouses"]

  // The trip's water lies from 534,970 to 620,424 liters out, and this main from 530,000 to
  // 670,000.
  expect tab.attribute(css("#main-observatory .slug"), "d") == "M299.7 28L329 28"
  expect tab.count(css(".map .slug")) == 4
}

test "a building that's chosen on the map is traced along its route" {
  tab = open_at(7, 0)
  tab.click(css(".station text", text: "Customs House"))
  expect tab.has_text(css(".trace h2"), "Customs House read")
  expect tab.count(css(".main.traced")) == 3
  expect tab.count(css("#main-town_baths.traced, #main-ropewalk.traced")) == 2
}
