// What the page makes of timings that have too few digits to show their noise, and of a clock that
// ticks.
import test_tabs { BrowserTab, css, open_tab }
import ../rules/samples
import ../testing/shown { band_ends_at_range, copied_report, range, record }
import ../testing/steps { begin, enter, exclude, open_notebook, start_over }

with test_tabs

// The page saved these millisecond trials under the earlier rule. Trial 1 has four pairs of 1200
// and 1200, trial 2 has `samples.unchanged`, and trial 3 has three pairs of 1200 and 1300.
const earlier_notebook: [u8] = embed "../golden/earlier_notebook.json"

fn open_earlier_trial(id: Int) -> BrowserTab { open_notebook(earlier_notebook, "/?trial={id}") }

test "four equal pairs leave a range of one step on each side" {
  (old_text, new_text, expected, sequel) = each(
    ("1.2 s", "1.2 s", "−8.00% to +8.69%", "Pair 5 of at most 20"),
    ("1.200 s", "1200.0", "−8.00% to +8.69%", "Pair 5 of at most 20"),
    ("12 s", "12 s", "−8.00% to +8.69%", "Pair 5 of at most 20"),
    ("1200", "1300", "−0.33% to +17.75%", "Pair 5 of at most 20"),
    ("1200", "1500", "+15.01% to +35.86%", "The slowdown is real."),
    ("1230", "1230", "−0.81% to +0.82%", "Any slowdown is negligible."),
    ("20000", "20000", "−4.88% to +5.13%", "Pair 5 of at most 20"),
  )
  tab = begin()
  for _ in 0..4 {
    tab.type("Old build", old_text)
    tab.type("New build", new_text)
    tab.click("Record this pair")
  }

  expect range(tab) == expected
  expect tab.is_visible(sequel)
}

test "an excluded pair sets the step only of the range that puts it back" {
  tab = begin(runs: 10)
  enter(tab, [(1234.0, 1236.0)])
  exclude(tab, 1, reason: "Another program was busy")
  enter(tab, List.filled(4, (1200.0, 1200.0)))
  expect range(tab) == "−8.00% to +8.69%"
  expect tab.is_visible("The question is unresolved.")
  expect record(tab) == [
    "With the excluded pairs put back, the range would be −0.14% to +0.21%, which is all below the threshold.",
  ]
}

test "timings that show their noise aren't widened" {
  tab = begin()
  enter(tab, samples.unchanged)
  expect range(tab) == "−1.03% to +1.25%"
  expect tab.is_visible("Any slowdown is negligible.")
}

test "an earlier trial that has ended keeps its verdict and its range" {
  (id, expected) = each((1, "−0.08% to +0.08%"), (2, "−1.03% to +1.25%"))
  tab = open_earlier_trial(id)
  expect range(tab) == expected
  expect tab.is_visible("Any slowdown is negligible.") and not tab.is_visible("Record this pair")
}

test "an earlier trial that's still running ends by the rule that it began with" {
  tab = open_earlier_trial(3)
  enter(tab, [(1200.0, 1300.0)])
  tab.reload()
  expect range(tab) == "+8.24% to +8.42%"
  expect tab.is_visible("The slowdown is real.")
}

test "the record and the report mention the earlier rule only where its range is narrower" {
  sentence = "This trial was judged by an earlier rule for coarse timings, and the present one gives −8.00% to +8.69%."
  id = each(1, 2)
  expected: List<Text> = if id == 1 { [sentence] } else { [] }
  tab = open_earlier_trial(id)
  expect record(tab) == expected
  expect copied_report(tab).lines().filter(it => it.contains("earlier rule")).join("\n")
    == expected.map(it => "- {it}").join("\n")
}

test "the trial that follows an earlier one has the present rule, even after a reload" {
  tab = open_earlier_trial(1)
  start_over(tab)
  enter(tab, List.filled(4, (1200.0, 1200.0)))
  tab.reload()
  expect range(tab) == "−8.00% to +8.69%" and not tab.has_text(css(".ledger"), "earlier rule")
  tab.visit("/?trial=1")
  expect range(tab) == "−0.08% to +0.08%" and tab.has_text(css(".ledger"), "earlier rule")
}

test "the funnel's band ends at the range, under either rule" {
  is_earlier = each(true, false)
  tab = if is_earlier { open_earlier_trial(1) } else { begin() }
  if not is_earlier { enter(tab, List.filled(4, (1200.0, 1200.0))) }
  expect band_ends_at_range(tab)
}

test "four equal pairs are widened by the tick, or by their step if that's more" {
  (tick, timings, expected, sequel) = each(
    ("16", (112.0, 112.0), "−13.31% to +15.36%", "Pair 5 of at most 20"),
    ("16", (112.0, 128.0), "−0.93% to +31.84%", "Pair 5 of at most 20"),
    ("16", (112.0, 160.0), "+23.84% to +64.79%", "The slowdown is real."),
    ("1", (1200.0, 1200.0), "−8.00% to +8.69%", "Pair 5 of at most 20"),
    ("", (112.0, 112.0), "−0.89% to +0.90%", "Any slowdown is negligible."),
  )
  tab = begin(tick: tick)
  enter(tab, List.filled(4, timings))
  expect range(tab) == expected
  expect tab.is_visible(sequel)
  expect band_ends_at_range(tab)
}

test "the tick is in milliseconds, even for a trial in seconds" {
  tab = open_tab("/")
  tab.type("Timings are in", "Seconds")
  tab.type("How often does the clock tick?", "16")
  tab.click("Lock these in and begin")
  enter(tab, List.filled(4, (0.112, 0.112)))
  expect range(tab) == "−13.31% to +15.36%" and tab.is_visible("Pair 5 of at most 20")
}

test "noise takes nothing off the tick" {
  tab = begin(tick: "16")
  enter(tab, [(3008.0, 3008.0), (3008.0, 3024.0), (3024.0, 3008.0), (3008.0, 3008.0)])
  expect range(tab) == "−2.07% to +2.12%" and tab.is_visible("Pair 5 of at most 20")
  enter(tab, [(3024.0, 3024.0)])
  expect range(tab) == "−1.42% to +1.44%" and tab.is_visible("Any slowdown is negligible.")
}

test "an excluded pair is the shortest only for the range that puts it back" {
  tab = begin(runs: 10, tick: "16")
  enter(tab, [(96.0, 96.0)])
  exclude(tab, 1, reason: "Another program was busy")
  enter(tab, List.filled(4, (112.0, 112.0)))
  expect range(tab) == "−13.31% to +15.36%" and tab.is_visible("The question is unresolved.")
  expect record(tab) == [
    "With the excluded pairs put back, the range would be −15.35% to +18.14%, which is on both sides of the threshold.",
  ]
}

test "the longest tick and the shortest timings are drawn without a panic" {
  tab = begin(runs: 10, tick: "10000")
  enter(tab, List.filled(5, (0.000001, 0.000001)))
  expect range(tab) == "−100.00% to over +10,000%" and tab.count(css(".funnel .dot")) == 5
  expect tab.is_visible("The question is unresolved.")
}
