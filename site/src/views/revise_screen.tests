// Changing a plan, after which no trial of the series can be handed in as if the others hadn't
// happened. keeping.tests has what's different if the timings are kept.
import test_tabs { BrowserTab, css, open_tab }
import ../rules/samples
import ../testing/shown { copied_report, record, terms }
import ../testing/steps { begin, delete_trial, enter, start_over }

with test_tabs

const fluke =
  "Each attempt is another chance of a fluke, and the confidence here covers this one alone."

const usual = "with a 2% threshold, 40 runs and 95% confidence."
const ticking = "with a 2% threshold, 40 runs, 95% confidence and a clock tick of 16 ms."

fn change(id: Int, tick: Str = "") -> BrowserTab {
  tab = open_tab("/?trial={id}")
  tab.click("Change…")
  tab.type("How often does the clock tick?", tick)
  tab.click("Lock these in and begin")
  tab
}

// The record's lines as the report has them, after three about the plan and the pairs.
fn record_in_report(tab: BrowserTab) -> List<Text> {
  copied_report(tab).lines().filter_map(it => Text(try it.strip_prefix("- ")))[3..]
}

test "changing the threshold ends the trial, and starts an empty one that mentions it" {
  tab = begin()
  enter(tab, samples.noisy[..3])
  tab.type("Old build", "999")
  tab.click("Change…")
  tab.type("How small a slowdown matters?", "20")
  tab.click("Lock these in and begin")
  expect tab.is_visible("Trial 2")
    and tab.is_visible("Pair 1 of at most 20")
    and tab.value("Old build") == ""
  expect terms(tab) == ["20%", "40 runs", "95%"]
  expect record(tab) == [
    "Trial 1 came earlier, with a 2% threshold, 40 runs and 95% confidence. It ended as unresolved after 3 pairs.",
    fluke,
  ]

  tab.visit("/?trial=1")
  expect tab.is_visible("The question is unresolved.")
  expect terms(tab) == ["2%", "40 runs", "95%"]
}

test "backing out of a change leaves the trial as it was" {
  tab = begin()
  enter(tab, samples.noisy[..3])
  tab.click("Change…")
  tab.type("How many runs can you afford?", "100")
  tab.click("Back to trial 1")
  expect tab.is_visible("Pair 4 of at most 20")
}

test "a verdict stands when another trial follows it" {
  tab = begin()
  enter(tab, samples.slower)
  start_over(tab)
  expect tab.has_text(css(".disclosures"), "It ended as real after 5 pairs.")
  tab.back()
  expect tab.is_visible("The slowdown is real.")
}

test "a question that's dodged by changing the plan stays in the record" {
  tab = begin()
  enter(tab, samples.cold_start)
  start_over(tab)
  tab.visit("/?trial=1")
  expect record(tab) == [
    "Trial 2 came later, with a 2% threshold, 40 runs and 95% confidence. It had no verdict after 0 pairs.",
    fluke,
    "In pair 1, compared with pairs 2 to 4, the old build took 35% longer and the new build took 26% longer. The page asked why, and got no answer.",
  ]
}

test "going back to change the first trial again doesn't hide the attempts in between" {
  tab = begin()
  start_over(tab)
  enter(tab, samples.slower[..4])
  tab.visit("/?revise=1")
  tab.click("Lock these in and begin")
  expect record(tab)[..2] == [
    "Trial 1 came earlier, with a 2% threshold, 40 runs and 95% confidence. It ended as unresolved after 0 pairs.",
    "Trial 2 came earlier, with a 2% threshold, 40 runs and 95% confidence. It had no verdict after 4 pairs.",
  ]

  // Trial 2 can still be finished, and the next attempt then gives its verdict.
  tab.visit("/?trial=2")
  enter(tab, samples.slower[4..])
  tab.visit("/?revise=3")
  tab.click("Lock these in and begin")
  expect record(tab)[1]
    == "Trial 2 came earlier, with a 2% threshold, 40 runs and 95% confidence. It ended as real after 5 pairs."
}

test "deleting an unwelcome attempt doesn't hide it from the next" {
  tab = begin()
  start_over(tab)
  enter(tab, samples.slower)
  tab.visit("/")
  delete_trial(tab, 2)
  for _ in 0..2 {
    tab.visit("/?revise=1")
    tab.click("Lock these in and begin")
  }

  expect record(tab)[1..3] == [
    "Trial 2 came earlier, with a 2% threshold, 40 runs and 95% confidence. It ended as real after 5 pairs.",
    "Trial 3 came earlier, with a 2% threshold, 40 runs and 95% confidence. It had no verdict after 0 pairs.",
  ]
}

test "a trial lists a later one as it now stands, even once that's deleted" {
  first = begin()
  enter(first, List.filled(4, (112.0, 112.0)))
  second = change(1, tick: "16")
  expect record(first) == ["Trial 2 came later, {ticking} It had no verdict after 0 pairs.", fluke]

  enter(second, List.filled(4, (112.0, 160.0)))
  expected: List<Text> = ["Trial 2 came later, {ticking} It ended as real after 4 pairs.", fluke]
  expect record(first) == expected and record_in_report(first) == expected
  expect first.is_visible("Any slowdown is negligible.")

  delete_trial(open_tab("/"), 2)
  expect begin().is_visible("Trial 3")
  first.reload()
  expect record(first) == expected and record_in_report(first) == expected
}

test "an earlier attempt that had no verdict shows the one that it has since reached" {
  _ = begin()
  (second, third) = (change(1), change(1))
  unfinished = "Trial 2 came earlier, {usual} It had no verdict after 0 pairs."
  enter(third, List.filled(4, (112.0, 112.0)))
  enter(second, List.filled(3, (112.0, 160.0)))
  expect record(third)[1] == unfinished

  enter(second, [(112.0, 160.0)])
  original = "Trial 1 came earlier, {usual} It ended as unresolved after 0 pairs."
  expected: List<Text> = [
    original,
    "{unfinished} It has since been called real, after 4 pairs.",
    fluke,
  ]
  expect record(third) == expected and record_in_report(third) == expected
  expect record_in_report(second)
    == [original, "Trial 3 came later, {usual} It ended as negligible after 4 pairs.", fluke]

  delete_trial(open_tab("/"), 2)
  expect record(third) == expected
}
