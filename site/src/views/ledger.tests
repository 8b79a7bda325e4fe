import test_tabs { BrowserTab, css, open_tab }
import ../rules/plan { Confidence }
import ../rules/samples
import ../testing/shown { asks_for_old_first, record, standings }
import ../testing/steps {
  begin, begin_with, enter, enter_measures, exclude, exclude_in_own_words, fail_pair, go_on,
  start_over, type_measure,
}

with test_tabs

// Each row's two timings, its change and its standing.
fn ledger(tab: BrowserTab) -> List<Text> {
  tab.texts(css("td.reading, td.wrap")).chunks(4).map(cells => cells.join(" | "))
}

test "a pair is listed in the order that was asked for, with each timing under its own build" {
  tab = begin()
  orders: List<Text> = if asks_for_old_first(tab) {
    ["old, new", "new, old"]
  } else {
    ["new, old", "old, new"]
  }

  enter(tab, [(1000.0, 1050.5), (1000.0, 980.0)])
  expect ledger(tab) == ["1000 | 1050.5 | +5.05% | Counted", "1000 | 980 | −2.00% | Counted"]
  expect tab.texts(css("td:nth-child(2)")) == orders
}

test "a pair is excluded whole, and only with a reason" {
  tab = begin()
  enter(tab, [(1000.0, 1050.0), (1000.0, 980.0)])
  tab.click("Exclude pair 2")
  tab.type("Reason", "Second thoughts")
  tab.press("escape")
  tab.click("Exclude pair 1")
  expect tab.value("Reason") == ""
  tab.type("Reason", "  ")
  expect tab.is_disabled("Exclude both runs")
  tab.type("Reason", "A backup ran")
  tab.click("Exclude both runs")
  expect ledger(tab) == [
    "1000 | 1050 | +5.00% | Excluded after pair 2: A backup ran",
    "1000 | 980 | −2.00% | Counted",
  ]
  expect tab.is_visible("Pair 3 of at most 20") and not tab.is_visible("Exclude pair 1")
}

test "a failed run takes its partner with it" {
  tab = begin()
  tab.type("New build", "990")
  fail_pair(tab)
  expect ledger(tab) == ["– | 990 | – | Excluded as failed: The browser crashed"]
  expect tab.is_visible("Pair 2 of at most 20") and tab.value("New build") == ""
}

test "a verdict that rests on an exclusion says so" {
  tab = begin()
  enter(tab, [(1200.0, 900.0)] + samples.slower)
  exclude(tab, 1, reason: "I ran the wrong build")
  expect tab.is_visible("The slowdown is real.") and not tab.is_visible("Exclude pair 2")
  expect tab.has_text(css(".verdict"), "This verdict depends on the exclusions")
  expect record(tab) == [
    "With the excluded pairs put back, the range would be −23.86% to +38.72%, which is on both sides of the threshold.",
  ]
}

test "an answer about drift is recorded, whichever it is" {
  (answer, decision, standing) = each(
    (
      "Yes, exclude pair 1",
      "That was confirmed, so pair 1 was excluded.",
      "Excluded after pair 4: The machine was warming up",
    ),
    ("No or not sure, keep pair 1", "That wasn't confirmed, so pair 1 was kept.", "Counted"),
  )
  tab = begin()
  enter(tab, samples.cold_start)
  tab.click(answer)
  expect standings(tab) == [standing, "Counted", "Counted", "Counted"]
  expect tab.is_visible(
    "After pair 4, the page asked about warm-up. In pair 1, compared with pairs 2 to 4, the old build took 35% longer and the new build took 26% longer. {decision}"
  )
}

test "an exclusion is refused if another tab reached the verdict meanwhile" {
  tab = begin()
  enter(tab, samples.slower[..4])
  tab.click("Exclude pair 1")
  tab.type("Reason", "Too late")
  enter(open_tab("/?trial=1"), samples.slower[4..])
  tab.click("Exclude both runs")
  expect tab.is_visible("That wasn't recorded, because the trial had already moved on.")
  expect standings(tab) == List.filled(5, Text("Counted"))
}

test "excluding an earlier pair doesn't turn round the one that she's running" {
  tab = begin()
  enter(tab, samples.noisy[..2])
  is_old_first = asks_for_old_first(tab)
  tab.type(css("#run-1"), "1111")

  // These two went in opposite orders, so one of them would favor each order for pair 3.
  exclude(tab, each(1, 2))
  tab.reload()
  expect asks_for_old_first(tab) == is_old_first and tab.value(css("#run-1")) == "1111"

  tab.type(css("#run-2"), "1122")
  tab.click("Record this pair")
  expect tab.texts(css("td:nth-child(2)"))[2] == if is_old_first { "old, new" } else { "new, old" }
}

test "characters that can't be seen make neither a title nor a reason" {
  unseen = each("\u{200b}", "\u{2060} \u{ad}", "\u{3164}", "\u{1}")
  tab = open_tab("/")
  tab.type("What changed?", unseen)
  tab.click("Lock these in and begin")
  enter(tab, samples.noisy[..1])
  tab.click("Exclude pair 1")
  tab.type("Reason", unseen)
  expect tab.is_disabled("Exclude both runs")
  tab.type("Reason", "熱{unseen}")
  tab.click("Exclude both runs")
  expect tab.has_text(css("td.wrap"), "熱") and tab.texts(css("h1")) == ["Untitled change"]
}

test "on a phone, each pair's standing, reason and button are in view" {
  set_time_limit(120s)
  tab = begin()
  enter(tab, samples.cold_start)
  tab.click("Yes, exclude pair 1")
  tab.resize(360, 800)
  boxes = tab.bounding_boxes(css("td.wrap, .ledger button"))
  expect boxes.size == 7
  for box in boxes { expect 0.0 <= box.x and box.x + box.width <= 360.0 }
}

test "nothing in the record is hidden or scrolls sideways, at any width" {
  set_time_limit(120s)
  tab = begin()
  enter(tab, List.filled(2, (1200.0999999046326, 1223.8999999761581)))
  exclude_in_own_words(tab, 1, "W".repeat(60))
  cells = tab.texts(css("tbody :is(span, button)"))
  for width in [320, 360, 430, 568, 640, 667, 768, 844, 932, 1024] {
    tab.resize(width, 800)
    expect (width, tab.overflows_horizontally(css("html, .ledger, .ledger :has(table), td")))
      == (width, false)
    expect cells.all(it => tab.has_text(css("tbody"), it))
  }
}

// Each pair's number and standing, and then a line for each of its measures.
fn by_measure(tab: BrowserTab) -> List<Text> {
  tab.texts(css(".pair :is(b, .wrap), tbody tr:not(.pair)"))
}

test "a pair lists every measure's timings, and is excluded for them all" {
  tab = begin_with(samples.paint_and_load())
  enter_measures(tab, [samples.paint[..2], samples.slow_load])
  exclude(tab, 2)
  expect tab.texts(css("th")) == ["Measure", "Old (ms)", "New (ms)", "Change"]
  expect by_measure(tab) == [
    "Pair 1",
    "Counted",
    "Paint 401 403 +0.50%",
    "Load 1201 1263 +5.16%",
    "Pair 2",
    "Excluded after pair 2: I mistyped a timing",
    "Paint 404 401 −0.74%",
    "Load 1207 1262 +4.56%",
  ]
  expect tab.count(css(".reading .excluded")) == 6 and tab.texts(css(".ledger button")).size == 1
}

test "a failed pair keeps what can be read, which is put back for a measure that has both timings" {
  tab = begin_with(samples.paint_and_load())
  type_measure(tab, "Paint", "401", "")
  type_measure(tab, "Load", "1201", "1399")
  fail_pair(tab)
  enter_measures(tab, [samples.paint, samples.steady_load])
  expect by_measure(tab)[..4] == [
    "Pair 1",
    "Excluded as failed: The browser crashed",
    "Paint 401 – –",
    "Load 1201 1399 +16.49%",
  ]
  expect tab.is_visible("Any slowdown is negligible.") and not tab.is_visible("Exclude pair 2")
  expect tab.has_text(css(".verdict"), "This verdict depends on the exclusions")
  expect record(tab)[1..] == [
    "1 excluded pair couldn't be put back for Paint, since it has a timing that's missing or zero.",
    "With the excluded pairs put back, the range for Load would be −11.14% to +18.38%, which is on both sides of the threshold.",
  ]
}

test "the record says how the risk is split" {
  (count, confidence, level, pairs) = each(
    (2, Confidence.ninety_five, "97.5%", 4),
    (3, Confidence.ninety_five, "about 98.33%", 4),
    (4, Confidence.ninety_five, "98.75%", 5),
    (5, Confidence.ninety_nine, "99.8%", 6),
  )
  tab = begin_with(Plan { ..samples.lettered_plan(count), confidence })
  expect record(tab) == [
    "The {confidence.label} confidence covers the {count} measures together. So the risk is split equally, and each range is worked out at {level}, which takes at least {pairs} counted pairs.",
  ]
}

test "each kind of line has its place in the record" {
  tab = begin_with(samples.load_and_blocking(runs: 10))
  cold_load = [(1501.0, 1504.0)] + samples.just_short[1..4]
  enter_measures(tab, [cold_load, samples.blocking], names: ["Load", "Blocking"])
  tab.click("Yes, exclude pair 1")
  fail_pair(tab)
  go_on(tab, 20)
  tab.type("Load, old build", "1202")
  start_over(tab)
  tab.visit("/?trial=2")
  thresholds = "thresholds of 2% for Load and 10% for Blocking"
  expect record(tab) == [
    "The 95% confidence covers the 2 measures together. So the risk is split equally, and each range is worked out at 97.5%, which takes at least 4 counted pairs.",
    "Trial 1 came earlier, with {thresholds}, 10 runs and 95% confidence. It ended as unresolved after 5 pairs.",
    "Trial 3 came later, with {thresholds}, 20 runs and 95% confidence. It had no verdict after 0 pairs.",
    "Each attempt is another chance of a fluke, and the confidence here covers this one alone.",
    "Pairs 1 to 5 were kept from trial 1. The budget was chosen afterward, but the rest of the terms were fixed before any timing.",
    "After pair 4, the page asked about warm-up. For Load in pair 1, compared with pairs 2 to 4, the old build took 25% longer and the new build took 25% longer. That was confirmed, so pair 1 was excluded.",
    "The trial ended before pair 6 was recorded. What had been typed doesn't count: “1202” for Load in the old build.",
    "With the excluded pairs put back, the range for Load would be −5.16% to +5.15%, which is on both sides of the threshold.",
    "1 excluded pair couldn't be put back for Load, since it has a timing that's missing or zero.",
    "With the excluded pairs put back, the range for Blocking would be −4.60% to +4.82%, which is all below the threshold.",
    "1 excluded pair couldn't be put back for Blocking, since it has a timing that's missing or zero.",
  ]
}
