// What the page makes of a clock that ticks, from the plan to the report.
import test_tabs { css, open_tab }
import ./testing/shown { band_ends_at_range, copied_report, range, record, terms }
import ./testing/steps { begin, enter, exclude, start_over }

with test_tabs

const question = "How often does the clock tick?"

test "a tick that's out of range or isn't a number is refused, and no trial begins" {
  tab = open_tab("/")
  tab.type(question, each("0", "10001", "fast"))
  tab.press("enter")
  expect tab.is_visible("Give a number from 0.001 to 10000, with no comma, or leave it blank.")
  expect tab.is_disabled("Lock these in and begin")
  expect tab.stored(:unsent, "slowdown-notebook") is none
}

test "the tick is fixed with the plan, and “Change…” offers it again" {
  (answer, expected) = each(("0.001", "2% 40 runs 95% 0.001 ms"), ("", "2% 40 runs 95%"))
  tab = begin(tick: "15.625")
  tab.click("Change…")
  expect tab.value(question) == "15.625"
  tab.type(question, answer)
  tab.click("Lock these in and begin")
  expect terms(tab).join(" ") == expected
  tab.visit("/?trial=1")
  expect terms(tab) == ["2%", "40 runs", "95%", "15.625 ms"]
}

test "the tick is shown wherever its plan is" {
  plan = "a 2% threshold, 40 runs, 95% confidence and a clock tick of 16 ms."
  tab = begin(tick: "16")
  start_over(tab)
  expect tab.has_text(css(".disclosures"), "Trial 1 came earlier, with {plan}")
  tab.visit("/?trial=1")
  expect copied_report(tab).contains("before any timing, with {plan}")
  tab.visit("/")
  expect tab.count(css(".trials small"), showing: "0 of 40 runs · 16 ms clock tick") == 2
}

test "on a phone, the list of trials doesn't cut the tick off" {
  set_time_limit(120s)
  tab = begin(tick: "16")
  tab.resize(360, 800)
  tab.visit("/")
  expect not tab.overflows_horizontally(css(".trials small"))
}

test "the forecast says that it leaves a tick out" {
  note = "This forecast leaves out the clock tick of 16 ms, so a verdict may take more runs, or be out of reach."
  tab = open_tab("/")
  odds = tab.texts(css(".prospects b"))
  expect not tab.is_visible(note)
  tab.type(question, "16")
  expect tab.is_visible(note) and tab.texts(css(".prospects b")) == odds
}

test "four equal pairs are widened by the tick, or by their step if that's more" {
  (tick, timings, expected, sequel) = each(
    ("16", (112.0, 112.0), "−13.31% to +15.36%", "Pair 5 of at most 20"),
    ("16", (112.0, 128.0), "−0.93% to +31.84%", "Pair 5 of at most 20"),
    ("16", (112.0, 160.0), "+23.84% to +64.79%", "The slowdown is real."),
    ("1", (1200.0, 1200.0), "−8.00% to +8.69%", "Pair 5 of at most 20"),
    ("", (112.0, 112.0), "−0.89% to +0.90%", "Any slowdown is negligible."),
  )
  tab = begin(tick: tick)
  enter(tab, List.filled(4, timings))
  expect range(tab) == expected
  expect tab.is_visible(sequel)
  expect band_ends_at_range(tab)
}

test "the tick is in milliseconds, even for a trial in seconds" {
  tab = open_tab("/")
  tab.type("Timings are in", "Seconds")
  tab.type(question, "16")
  tab.click("Lock these in and begin")
  enter(tab, List.filled(4, (0.112, 0.112)))
  expect range(tab) == "−13.31% to +15.36%" and tab.is_visible("Pair 5 of at most 20")
}

test "noise takes nothing off the tick" {
  tab = begin(tick: "16")
  enter(tab, [(3008.0, 3008.0), (3008.0, 3024.0), (3024.0, 3008.0), (3008.0, 3008.0)])
  expect range(tab) == "−2.07% to +2.12%" and tab.is_visible("Pair 5 of at most 20")
  enter(tab, [(3024.0, 3024.0)])
  expect range(tab) == "−1.42% to +1.44%" and tab.is_visible("Any slowdown is negligible.")
}

test "an excluded pair is the shortest only for the range that puts it back" {
  tab = begin(runs: 10, tick: "16")
  enter(tab, [(96.0, 96.0)])
  exclude(tab, 1, reason: "Another program was busy")
  enter(tab, List.filled(4, (112.0, 112.0)))
  expect range(tab) == "−13.31% to +15.36%" and tab.is_visible("The question is unresolved.")
  expect record(tab) == [
    "With the excluded pairs put back, the range would be −15.35% to +18.14%, which is on both sides of the threshold.",
  ]
}

test "the longest tick and the shortest timings are drawn without a panic" {
  tab = begin(runs: 10, tick: "10000")
  enter(tab, List.filled(5, (0.000001, 0.000001)))
  expect range(tab) == "−100.00% to over +10,000%" and tab.count(css(".funnel .dot")) == 5
  expect tab.is_visible("The question is unresolved.")
}
