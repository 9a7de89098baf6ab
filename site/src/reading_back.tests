// Helpers for the page tests, which read the page as the operator would.
import test_tabs { BrowserTab, css, open_tab }
import ./clock
import ./network { Building }

// A building's line, from "Left plant" to "Status".
pub fn line(tab: BrowserTab, building: Building) -> Text {
  tab.texts(css("#line-{building.name} td"))[2..].join(" | ")
}

pub fn time(tab: BrowserTab) -> Text { tab.texts(css(".clock"))[0] }

pub fn scrub_to(tab: BrowserTab, hour: Int, minute: Int) {
  tab.type("Time of day", "{clock.at(hour, minute)}")
}

pub fn open_at(hour: Int, minute: Int) -> BrowserTab {
  tab = open_tab("/")
  scrub_to(tab, hour, minute)
  tab
}
