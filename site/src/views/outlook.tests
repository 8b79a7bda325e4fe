import test_tabs { BrowserTab, css, open_tab }
import ../testing/shown { number_in }

with test_tabs

const warning = "Either way, expect “unresolved”. More runs or a quieter machine would help."

// The chance that the chart gives to a verdict, above one of the labels along its bottom.
fn drawn_chance(tab: BrowserTab, verdict: Str, label: Str) -> F64 {
  across = number_in(tab.attribute(css(".odds .x-tick", text: label), "x"))
  outline = tab.attribute(css(".area.{verdict}"), "points") else ""
  corners =
    outline.split(' ').list().map(corner => corner.split(',').list().map(it => number_in(Text(it))))
  nearest = corners.sorted_by(corner => (corner[0] - across).abs())
  100.0 - nearest[0][1]
}

test "the usual plan's forecast is close to a separate program's" {
  // Over 20,000 trials, that gave 77% and 28 runs for no change, and 75% and 28 runs for 4%.
  tab = open_tab("/")
  [negligible, negligible_runs, real, real_runs] =
    tab.texts(css(".prospects b")) else panic("there are four figures")
  expect number_in(negligible).is_near(77.0, 5.0)
    and drawn_chance(tab, "negligible", "0%").is_near(77.0, 8.0)
  expect number_in(real).is_near(75.0, 5.0) and drawn_chance(tab, "real", "+4%").is_near(75.0, 8.0)
  expect drawn_chance(tab, "real", "0%") == 0.0

  // There 49% had ended by 26 runs, so the median of the page's 500 may be a pair off.
  expect number_in(negligible_runs.replace(" runs", "")).is_near(28.0, 2.0)
  expect number_in(real_runs.replace(" runs", "")).is_near(28.0, 2.0)
}

test "a plan that's too small for the noise gets a warning, and the guess outlasts a mistake" {
  tab = open_tab("/")
  expect not tab.is_visible(warning)
  tab.type("How much runs vary", "4")
  expect tab.is_visible(warning)
  tab.type("How many runs can you afford?", "4")
  expect tab.is_visible("Give a threshold and a budget to see the forecast.")
  tab.type("How many runs can you afford?", "400")
  expect tab.is_visible("±4.0%") and not tab.is_visible(warning)
}

test "the forecast says that it leaves a tick out" {
  note = "This forecast leaves out the clock tick of 16 ms, so a verdict may take more runs, or be out of reach."
  tab = open_tab("/")
  odds = tab.texts(css(".prospects b"))
  expect not tab.is_visible(note)
  tab.type("How often does the clock tick?", "16")
  expect tab.is_visible(note) and tab.texts(css(".prospects b")) == odds
}
