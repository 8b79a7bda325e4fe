// What the page makes of timings that have too few digits to show their noise.
import test_tabs { BrowserTab, css }
import ./rules/samples
import ./steps { begin, enter }

with test_tabs

fn range(tab: BrowserTab) -> Text { tab.texts(css(".figures dd"))[1] }

fn exclude_first_pair(tab: BrowserTab) {
  tab.click("Exclude pair 1")
  tab.click("Another program was busy")
  tab.click("Exclude both runs")
}

test "four equal pairs leave a range of one step on each side" {
  (old_text, new_text, expected, sequel) = each(
    ("1.2 s", "1.2 s", "−8.00% to +8.69%", "Pair 5 of at most 20"),
    ("1.200 s", "1200.0", "−8.00% to +8.69%", "Pair 5 of at most 20"),
    ("12 s", "12 s", "−8.00% to +8.69%", "Pair 5 of at most 20"),
    ("1200", "1300", "−0.33% to +17.75%", "Pair 5 of at most 20"),
    ("1200", "1500", "+15.01% to +35.86%", "The slowdown is real."),
    ("1230", "1230", "−0.81% to +0.82%", "Any slowdown is negligible."),
    ("20000", "20000", "−4.88% to +5.13%", "Pair 5 of at most 20"),
  )
  tab = begin()
  for _ in 0..4 {
    tab.type("Old build", old_text)
    tab.type("New build", new_text)
    tab.click("Record this pair")
  }

  expect range(tab) == expected
  expect tab.is_visible(sequel)
}

test "an excluded pair sets the step only of the range that puts it back" {
  tab = begin(runs: 10)
  enter(tab, [(1234.0, 1236.0)])
  exclude_first_pair(tab)
  enter(tab, List.filled(4, (1200.0, 1200.0)))
  expect range(tab) == "−8.00% to +8.69%"
  expect tab.is_visible("The question is unresolved.")
  expect tab.texts(css(".disclosures li")) == [
    "With the excluded pairs put back, the range would be −0.14% to +0.21%, which is all below the threshold.",
  ]
}

test "timings that show their noise aren't widened" {
  tab = begin()
  enter(tab, samples.unchanged)
  expect range(tab) == "−1.03% to +1.25%"
  expect tab.is_visible("Any slowdown is negligible.")
}
