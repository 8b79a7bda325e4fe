import test_tabs { css }
import ../rules/samples
import ../testing/steps { begin, delete_trial, enter, go_on, start_over }

with test_tabs

test "trials are listed newest first, and are deleted only after a yes" {
  tab = begin()
  enter(tab, samples.slower)
  tab.click("Is the slowdown real?")
  tab.click("Lock these in and begin")
  tab.click("Your trials (2)")
  expect tab.texts(css(".trials a")) == ["Untitled change", "Lazy fonts"]
  expect tab.texts(css(".outcome")) == ["in progress", "real"]
  expect tab.texts(css(".trials small"))[1].ends_with("2% threshold · 10 of 40 runs")

  tab.click("Delete trial 2")
  tab.click("Cancel")
  delete_trial(tab, 1)
  expect tab.texts(css(".trials a")) == ["Untitled change"]
  tab.click("Untitled change")
  expect tab.is_visible("Trial 2")
}

test "the first screen leads back to a trial that's in progress" {
  tab = begin()
  tab.visit("/")
  tab.click("Continue “Lazy fonts”")
  expect tab.is_visible("Pair 1 of at most 20")
}

test "the delete dialog says what will stay, just when something will" {
  tab = begin()
  start_over(tab)
  _ = begin()
  tab.visit("/")

  gone = "Its timings will be gone for good."
  kept = "{gone} Its title, plan, number of pairs and verdict will stay in this browser until the trials linked to it by “Change…” are deleted too. Their records and reports will still list it."
  (one, other) = each((1, 2), (2, 1))
  for id in [3, one, other] {
    tab.click("Delete trial {id}")
    expect tab.texts(css("dialog p")) == [if id == one { kept } else { gone }]
    tab.click("Delete")
  }
}

test "the delete dialog names the trials that will still have some of the pairs" {
  tab = begin()
  enter(tab, samples.noisy[..1])
  for _ in 0..2 { go_on(tab, 20) }
  start_over(tab)
  enter(tab, samples.noisy[..1])
  tab.visit("/")

  // Trial 4 is in the same series, but started from nothing.
  shared = ", except for the pairs that it shares with"
  (one, other) = each((1, 3), (3, 1))
  for (id, ending) in [
    (2, "{shared} trial 1 and trial 3"),
    (one, "{shared} trial {other}"),
    (other, Text("")),
  ] {
    tab.click("Delete trial {id}")
    expect tab.texts(css("dialog p"))[0].starts_with("Its timings will be gone for good{ending}. ")
    tab.click("Delete")
  }
}

test "on a phone, the list of trials doesn't cut the tick off" {
  set_time_limit(120s)
  tab = begin(tick: "16")
  tab.resize(360, 800)
  tab.visit("/")
  expect not tab.overflows_horizontally(css(".trials small"))
}
