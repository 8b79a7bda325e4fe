import test_tabs { css }
import ../rules/samples
import ../testing/shown { record, terms }
import ../testing/steps { begin, delete_trial, enter, start_over }

with test_tabs

test "changing the threshold ends the trial, and starts an empty one that mentions it" {
  tab = begin()
  enter(tab, samples.noisy[..3])
  tab.type("Old build", "999")
  tab.click("Change…")
  tab.type("How small a slowdown matters?", "20")
  tab.click("Lock these in and begin")
  expect tab.is_visible("Trial 2")
    and tab.is_visible("Pair 1 of at most 20")
    and tab.value("Old build") == ""
  expect terms(tab) == ["20%", "40 runs", "95%"]
  expect record(tab) == [
    "Trial 1 came earlier, with a 2% threshold, 40 runs and 95% confidence. It ended as unresolved after 3 pairs.",
    "Each attempt is another chance of a fluke, and the confidence here covers this one alone.",
  ]

  tab.visit("/?trial=1")
  expect tab.is_visible("The question is unresolved.")
  expect terms(tab) == ["2%", "40 runs", "95%"]
}

test "backing out of a change leaves the trial as it was" {
  tab = begin()
  enter(tab, samples.noisy[..3])
  tab.click("Change…")
  tab.type("How many runs can you afford?", "100")
  tab.click("Back to trial 1")
  expect tab.is_visible("Pair 4 of at most 20")
}

test "a verdict stands when another trial follows it" {
  tab = begin()
  enter(tab, samples.slower)
  start_over(tab)
  expect tab.has_text(css(".disclosures"), "It ended as real after 5 pairs.")
  tab.back()
  expect tab.is_visible("The slowdown is real.")
}

test "a question that's dodged by changing the plan stays in the record" {
  tab = begin()
  enter(tab, samples.cold_start)
  start_over(tab)
  tab.visit("/?trial=1")
  expect record(tab) == [
    "Trial 2 came later, with a 2% threshold, 40 runs and 95% confidence. It had no verdict after 0 pairs.",
    "Each attempt is another chance of a fluke, and the confidence here covers this one alone.",
    "In pair 1, compared with pairs 2 to 4, the old build took 35% longer and the new build took 26% longer. The page asked why, and got no answer.",
  ]
}

test "going back to change the first trial again doesn't hide the attempts in between" {
  tab = begin()
  start_over(tab)
  enter(tab, samples.slower[..4])
  tab.visit("/?revise=1")
  tab.click("Lock these in and begin")
  expect record(tab)[..2] == [
    "Trial 1 came earlier, with a 2% threshold, 40 runs and 95% confidence. It ended as unresolved after 0 pairs.",
    "Trial 2 came earlier, with a 2% threshold, 40 runs and 95% confidence. It had no verdict after 4 pairs.",
  ]

  // Trial 2 can still be finished, and the next attempt then gives its verdict.
  tab.visit("/?trial=2")
  enter(tab, samples.slower[4..])
  tab.visit("/?revise=3")
  tab.click("Lock these in and begin")
  expect record(tab)[1]
    == "Trial 2 came earlier, with a 2% threshold, 40 runs and 95% confidence. It ended as real after 5 pairs."
}

test "deleting an unwelcome attempt doesn't hide it from the next" {
  tab = begin()
  start_over(tab)
  enter(tab, samples.slower)
  tab.visit("/")
  delete_trial(tab, 2)
  for _ in 0..2 {
    tab.visit("/?revise=1")
    tab.click("Lock these in and begin")
  }

  expect record(tab)[1..3] == [
    "Trial 2 came earlier, with a 2% threshold, 40 runs and 95% confidence. It ended as real after 5 pairs.",
    "Trial 3 came earlier, with a 2% threshold, 40 runs and 95% confidence. It had no verdict after 0 pairs.",
  ]
}
