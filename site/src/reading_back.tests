// Helpers for the page tests, which read the page as the operator would.
import test_tabs { BrowserTab, css }
import ./network { Building }

// A building's line, from "Left plant" to "Status".
pub fn line(tab: BrowserTab, building: Building) -> Text {
  tab.texts(css("#line-{building.name} td"))[2..].join(" | ")
}
