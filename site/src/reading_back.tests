// Helpers for the page tests, which read the page as the operator would.
import test_tabs { BrowserTab, css, open_tab, wait }
import ./clock
import ./network { Building }

// A building's line, from "Left plant" to "Status".
pub fn line(tab: BrowserTab, building: Building) -> Text {
  tab.texts(css("#line-{building.name} td"))[2..].join(" | ")
}

pub fn time(tab: BrowserTab) -> Text { tab.texts(css(".clock"))[0] }

pub fn scrub_to(tab: BrowserTab, hour: Int, minute: Int) {
  tab.type("Time of day", "{clock.at(hour, minute)}")
}

pub fn open_at(hour: Int, minute: Int) -> BrowserTab {
  tab = open_tab("/")
  scrub_to(tab, hour, minute)
  tab
}

// All of the page's words, what's marked out, and the shape of each drawing.
pub fn appearance(tab: BrowserTab) -> List<Text> {
  wait(250ms)  // The screen's text includes the address, which follows once the clock has settled.
  var parts: List<Text> = [tab.screen()]
  for mark in [".van", ".silent", ".cold", ".traced"] { parts.push(tab.texts(css(mark)).join(",")) }
  parts += shapes(tab, ".timeline svg", "path", "d")
  parts += shapes(tab, ".scrubber", "div", "style")
  parts += shapes(tab, ".hour-labels", "span", "style")
  parts += shapes(tab, ".trace-chart", "path", "d")
  for axis in ["cx", "cy"] { parts += shapes(tab, ".crossing", "circle", axis) }
  for building in Building.all {
    parts += shapes(tab, "#line-{building.name} .track", "span", "style")
    parts += shapes(tab, "#main-{building.name}", "path", "d")
  }

  parts
}

// An attribute of each child of a drawing that has this tag.
fn shapes(tab: BrowserTab, drawing: Str, tag: Str, attribute: Str) -> List<Text> {
  List.filled_by(tab.count(css("{drawing} > {tag}")), i => {
    shape = "{drawing} > {tag}:nth-of-type({i + 1})"
    value = tab.attribute(css(shape), attribute) else panic("{shape} has no {attribute}")
    "{shape} {in_order(value)}"
  })
}

// A style lists its properties in the order that they were last set, which makes no difference.
fn in_order(style: Str) -> Text {
  style.split(';').list().map(part => part.trim()).sorted().join(";")
}

pub fn complain(tab: BrowserTab, building: Building, since: Str) {
  tab.click("Take a complaint")
  tab.type("Building", building.title)
  tab.type("Cold since", since)
}

// The open complaint's building and time, its answer, and then its spells.
pub fn complaint(tab: BrowserTab) -> List<Text> {
  ["{tab.value("Building")} since {tab.value("Cold since")}"]
    + tab.texts(css(".complaint .story, .spells li"))
}

// The line that adds up the open complaint's minutes, if it has one.
pub fn tally(tab: BrowserTab) -> List<Text> { tab.texts(css(".tally")) }

// The events under "So far today" that name this building, apart from its tenants' phone calls.
pub fn events_about(tab: BrowserTab, building: Building) -> List<Text> {
  tab.texts(css(".diary li:not(.call)")).filter(event => event.contains(building.title))
}
