import test_tabs { css, open_tab, wait }
import ./reading_back { time }

with test_tabs

test "the help pauses the replay, and Escape closes only the help" {
  tab = open_tab("/")
  for key in ["j", "p"] { tab.press(key) }
  wait(1100ms)
  tab.click("Help")
  wait(2s)
  expect time(tab) == "05:35" and tab.count(css("dialog")) == 1
  tab.press("escape")
  expect tab.count(css("dialog")) == 0 and tab.count(css(".trace")) == 1
}

test "the help explains a complaint, its trace and the time short of heat" {
  tab = open_tab("/")
  tab.click("Help")
  for said in [
    "take a complaint",
    "Choose a spell to trace its coldest reading.",
    "adds up the time short of heat: from the building’s own fault",
  ] {
    expect tab.has_text(css("dialog"), said)
  }
}
