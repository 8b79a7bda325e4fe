// Reads back what the page shows, for page tests.
import test_tabs { BrowserTab, css }

// The plan's figures, without their labels.
pub fn terms(tab: BrowserTab) -> List<Text> { tab.texts(css(".terms b")) }

// The headline, and then each paragraph.
pub fn verdict(tab: BrowserTab) -> List<Text> { tab.texts(css(".verdict h2, .verdict > p")) }

// With one measure, these are the change, the range and the runs used.
pub fn figures(tab: BrowserTab) -> List<Text> { tab.texts(css(".figures dd")) }

pub fn range(tab: BrowserTab) -> Text { figures(tab)[1] }

// For each of several measures, where it stands against its threshold, and then its range.
pub fn sides_and_ranges(tab: BrowserTab) -> List<Text> {
  tab.texts(css(".ranges :is(.side, dl > :nth-child(2) dd)"))
}

// The lines above the table of pairs.
pub fn record(tab: BrowserTab) -> List<Text> { tab.texts(css(".disclosures li")) }

// Whether each pair counts, or else why not.
pub fn standings(tab: BrowserTab) -> List<Text> { tab.texts(css("td.wrap")) }

pub fn copied_report(tab: BrowserTab) -> Text {
  tab.click("Copy the report")
  tab.copied() else panic("nothing was copied")
}

// The two edges of the funnel's band meet the ends of the latest range.
pub fn band_ends_at_range(tab: BrowserTab) -> Bool {
  ends = ["x1", "y2", "y1"].map(name => number_in(tab.attribute(css(".range"), name)))
  band = tab.attribute(css(".band"), "points") else return false
  band.contains("{ends[0]},{ends[1]} {ends[0]},{ends[2]}")
}

pub fn asks_for_old_first(tab: BrowserTab) -> Bool {
  tab.texts(css(".interview h2")) == ["Run the old build, then the new one."]
}

// Reads a mark's height off a chart as a person would, from the two lowest labels on its axis.
pub fn read_off(tab: BrowserTab, chart: Str, mark: Str, attribute: Str) -> F64 {
  labels = tab.texts(css("{chart} .y-tick"))
  places = labels.map(label => number_in(tab.attribute(css("{chart} .y-tick", text: label), "y")))
  place = number_in(tab.attribute(css("{chart} {mark}"), attribute))
  (first, second) = (number_in(labels[0]), number_in(labels[1]))
  (first + (second - first) * (place - places[0]) / (places[1] - places[0])).round_to(1)
}

pub fn number_in(text: Text?) -> F64 {
  (text else "").replace("%", "").replace("−", "-").to_float() else panic("that isn't a number")
}
