import test_tabs { css, open_tab }
import ./rules/samples
import ./testing/shown { range, terms, verdict }
import ./testing/steps { begin, begin_with, enter, enter_measures, open_widest }

with test_tabs

test "the example in README.md runs as it's shown there" {
  tab = open_tab("/")
  tab.click("Lock these in and begin")
  expect terms(tab) == ["2%", "40 runs", "95%"]
  enter(tab, [(1201.0, 1263.0), (1207.0, 1262.0), (1198.0, 1261.0), (1204.0, 1259.0)])
  expect verdict(tab) == [
    "The slowdown is real.",
    "The new build measured 4.89% slower. With 95% confidence, the true change is between +3.54% and +6.25%.",
    "All of that range is above the 2% threshold.",
  ]
}

test "an address with no trial says so" {
  tab = open_tab(each("/?trial=7", "/?trial=x"))
  expect tab.is_visible("That trial isn't here")
  tab.click("Start a trial")
  expect tab.is_visible("Lock these in and begin")
}

test "damaged storage is reported, and the page still works" {
  tab = open_tab("/")
  tab.store(:unsent, "slowdown-notebook", "not a notebook")
  expect tab.is_visible("Some trials saved in this browser couldn't be read.")
  tab.click("Lock these in and begin")
  expect tab.is_visible("Pair 1 of at most 20")
}

test "the most extreme timings are drawn without a panic" {
  tab = begin(runs: 10)
  for at in 0..5 {
    enter(tab, [if at % 2 == 0 { (0.001, 1e9) } else { (1e9, 0.001) }])
    tab.click("It's right, record it")
  }

  expect tab.is_visible("The question is unresolved.") and tab.count(css("circle")) == 15
  expect range(tab) == "−100.00% to over +10,000%"
}

test "random clicks in the middle of a trial break nothing" {
  set_time_limit(5m)
  tab = begin()
  enter(tab, samples.cold_start[..each(0, 3, 4)])
  tab.run_random_steps(60)
}

test "both screens fit a phone" {
  set_time_limit(5m)
  tab = begin()
  tab.resize(360, 800)
  enter(tab, samples.cold_start)
  expect not tab.overflows_horizontally(css("html"))
  expect tab.count(css("thead th")) == tab.count(css("tbody tr:first-child > *"))
  tab.visit("/")
  expect not tab.overflows_horizontally(css("html"))
}

test "six measures fit a phone on every screen, even with the widest names" {
  set_time_limit(5m)
  tab = open_widest(5)
  tab.resize(320, 800)
  parts = css("html, .card, .ledger :has(table), td, .ranges li, fieldset label, dialog")
  for at in 1..=12 { tab.type(css("#run-{at}"), "1") }
  for label in ["Record this pair", "Change…", "Lock these in and begin", "Your trials (2)"] {
    tab.click(label)
    expect (label, tab.overflows_horizontally(parts)) == (label, false)
  }

  tab.visit("/?trial=1")
  expect tab.is_visible("The question is unresolved.")
  for width in [320, 360, 568, 768, 1024] {
    tab.resize(width, 800)
    expect (width, tab.overflows_horizontally(parts)) == (width, false)
  }
}

test "random clicks in a trial with several measures break nothing" {
  set_time_limit(5m)
  tab = begin_with(samples.paint_and_load())
  enter_measures(tab, [samples.paint[..4], samples.steady_load])
  tab.run_random_steps(60)
}
