// No trial of a series can be handed in as if the others hadn't happened.
import test_tabs { BrowserTab, open_tab }
import ./testing/shown { copied_report, record }
import ./testing/steps { begin, delete_trial, enter }

with test_tabs

const fluke =
  "Each attempt is another chance of a fluke, and the confidence here covers this one alone."

const usual = "with a 2% threshold, 40 runs and 95% confidence."
const ticking = "with a 2% threshold, 40 runs, 95% confidence and a clock tick of 16 ms."

fn change(id: Int, tick: Str = "") -> BrowserTab {
  tab = open_tab("/?trial={id}")
  tab.click("Change…")
  tab.type("How often does the clock tick?", tick)
  tab.click("Lock these in and begin")
  tab
}

// The record's lines as the report has them, after three about the plan and the pairs.
fn record_in_report(tab: BrowserTab) -> List<Text> {
  copied_report(tab).lines().filter_map(it => Text(try it.strip_prefix("- ")))[3..]
}

test "a trial lists a later one as it now stands, even once that's deleted" {
  first = begin()
  enter(first, List.filled(4, (112.0, 112.0)))
  second = change(1, tick: "16")
  expect record(first) == ["Trial 2 came later, {ticking} It had no verdict after 0 pairs.", fluke]

  enter(second, List.filled(4, (112.0, 160.0)))
  expected: List<Text> = ["Trial 2 came later, {ticking} It ended as real after 4 pairs.", fluke]
  expect record(first) == expected and record_in_report(first) == expected
  expect first.is_visible("Any slowdown is negligible.")

  delete_trial(open_tab("/"), 2)
  expect begin().is_visible("Trial 3")
  first.reload()
  expect record(first) == expected and record_in_report(first) == expected
}

test "an earlier attempt that had no verdict shows the one that it has since reached" {
  _ = begin()
  (second, third) = (change(1), change(1))
  unfinished = "Trial 2 came earlier, {usual} It had no verdict after 0 pairs."
  enter(third, List.filled(4, (112.0, 112.0)))
  enter(second, List.filled(3, (112.0, 160.0)))
  expect record(third)[1] == unfinished

  enter(second, [(112.0, 160.0)])
  original = "Trial 1 came earlier, {usual} It ended as unresolved after 0 pairs."
  expected: List<Text> = [
    original,
    "{unfinished} It has since been called real, after 4 pairs.",
    fluke,
  ]
  expect record(third) == expected and record_in_report(third) == expected
  expect record_in_report(second)
    == [original, "Trial 3 came later, {usual} It ended as negligible after 4 pairs.", fluke]

  delete_trial(open_tab("/"), 2)
  expect record(third) == expected
}
