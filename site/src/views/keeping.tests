// Going on from a trial with its timings, by "Keep the timings so far".
import test_tabs { BrowserTab, css, open_tab }
import ../rules/samples { just_short, nearly_real }
import ../testing/shown {
  asks_for_old_first, copied_report, figures, range, record, sides_and_ranges, standings,
}
import ../testing/steps {
  ask_to_keep, begin, begin_with, delete_trial, enter, enter_measures, exclude, fail_pair, go_on,
  open_widest, stop_early,
}

with test_tabs

const keep = "Keep the timings so far"
const lock_in = "Lock these in and begin"

fn five_steady_pairs() -> BrowserTab {
  tab = begin(runs: 10)
  enter(tab, just_short[..5])
  tab
}

fn rows(tab: BrowserTab) -> List<Text> { tab.texts(css("tbody td:nth-child(-n+7)")) }

fn kept_line(pair_count: Int, id: Int) -> Text {
  "Pairs 1 to {pair_count} were kept from trial {id}. The budget was chosen afterward, but the rest of the terms were fixed before any timing."
}

test "a trial that ended just short of an answer goes on to one" {
  tab = five_steady_pairs()
  expect tab.is_visible("The question is unresolved.")
  expect figures(tab)[1..] == ["−2.03% to +2.41%", "10 of 10"]
  before = rows(tab)
  test_tabs.wait(2m)
  ask_to_keep(tab, 20)
  expect tab.is_visible("They use 10 runs, so 10 runs are left.")
  tab.click(lock_in)
  for _ in 0..2 {
    expect tab.is_visible("Trial 2") and tab.is_visible("Pair 6 of at most 10")
    expect figures(tab)[1..] == ["−2.03% to +2.41%", "10 of 20"] and rows(tab) == before
    expect asks_for_old_first(tab) == (before.count(it => it == "old, new") == 2)
    tab.reload()
  }

  enter(tab, just_short[5..6])
  expect tab.is_visible("Any slowdown is negligible.") and range(tab) == "−1.50% to +1.74%"
  expect record(tab) == [
    "Trial 1 came earlier, with a 2% threshold, 10 runs and 95% confidence. It ended as unresolved after 5 pairs.",
    "Each attempt is another chance of a fluke, and the confidence here covers this one alone.",
    kept_line(5, 1),
  ]
  expect copied_report(tab).contains("\n- {kept_line(5, 1)}\n")

  tab.visit("/?trial=1")
  expect tab.is_visible("The question is unresolved.") and rows(tab) == before
  expect record(tab)[0]
    == "Trial 2 came later, with a 2% threshold, 20 runs and 95% confidence. It ended as negligible after 6 pairs."
}

test "kept timings can end as real under a new title, and there's then no offer" {
  tab = begin(runs: 10)
  enter(tab, nearly_real[..5])
  expect tab.is_visible("The question is unresolved.") and range(tab) == "+1.47% to +7.01%"
  ask_to_keep(tab, 20)
  tab.type("What changed?", "Lazier fonts")
  tab.click(lock_in)
  enter(tab, nearly_real[5..])
  expect tab.is_visible("The slowdown is real.") and range(tab) == "+2.23% to +6.23%"
  expect tab.texts(css("h1")) == ["Lazier fonts"]

  // The second time, it's a trial with no pairs.
  for _ in 0..2 {
    tab.click("Change…")
    expect not tab.is_visible(keep)
    tab.click(lock_in)
  }
}

test "exclusions and answers come too, and an unanswered question is asked first" {
  tab = begin(runs: 10)
  enter(tab, [(1501.0, 1504.0)] + just_short[1..4])
  is_answered = each(true, false)
  if not is_answered { go_on(tab, 20) }
  expect tab.is_visible("Was the machine still warming up?")
  tab.click("Yes, exclude pair 1")
  fail_pair(tab)
  if is_answered { go_on(tab, 20) }
  expect tab.is_visible("Trial 2") and figures(tab)[1..] == ["Wide open", "10 of 20"]
  expect standings(tab) == [
    "Excluded after pair 4: The machine was warming up",
    "Counted",
    "Counted",
    "Counted",
    "Excluded as failed: The browser crashed",
  ]
  expect record(tab)[2..4] == [
    kept_line(if is_answered { 5 } else { 4 }, 1),
    "After pair 4, the page asked about warm-up. In pair 1, compared with pairs 2 to 4, the old build took 25% longer and the new build took 25% longer. That was confirmed, so pair 1 was excluded.",
  ]

  enter(tab, just_short[4..6])
  expect tab.is_visible("Any slowdown is negligible.") and range(tab) == "−1.97% to +1.87%"
  expect record(tab)[4..] == [
    "With the excluded pairs put back, the range would be −1.41% to +1.39%, which is all below the threshold.",
    "1 excluded pair couldn't be put back, since it has a timing that's missing or zero.",
  ]
}

test "a budget needs room for just one more pair" {
  tab = five_steady_pairs()
  runs = each(12, 13)
  ask_to_keep(tab, runs)
  expect tab.is_visible("They use 10 runs, so {runs - 10} runs are left.")
  tab.click(lock_in)
  expect tab.is_visible("Pair 6 of at most 6")
}

test "a reason for stopping and a half-typed pair stay behind, and the trials then go their own ways" {
  tab = begin(runs: 10)
  enter(tab, just_short[..3])
  tab.type("Old build", "1208")
  stop_early(tab)
  go_on(tab, 20)
  expect tab.is_visible("Pair 4 of at most 10")
  expect tab.value("Old build") == "" and tab.value("New build") == ""
  exclude(tab, 2)
  expect standings(tab)[1] == "Excluded after pair 3: I mistyped a timing"

  tab.visit("/?trial=1")
  expect tab.has_text(css(".verdict"), "The trial was stopped early: “I ran out of time”.")
  expect tab.has_text(css(".disclosures"), "“1208” for the old build")
  expect standings(tab) == ["Counted", "Counted", "Counted"]
}

test "several measures go on until the last is below its threshold" {
  tab = begin_with(samples.paint_and_load(runs: 10))
  enter_measures(tab, [samples.paint, just_short])
  expect tab.is_visible("The question is unresolved.")
  go_on(tab, 20)
  enter_measures(tab, [[(403.0, 402.0)], just_short[5..]])
  expect sides_and_ranges(tab)[2..] == ["Still open", "−1.80% to +2.06%"]
  enter_measures(tab, [[(401.0, 402.0)], just_short[6..]])
  expect tab.is_visible("Any slowdown is negligible.")
  expect sides_and_ranges(tab)
    == ["Below its threshold", "−1.01% to +1.09%", "Below its threshold", "−1.33% to +1.66%"]
}

test "timings can be kept twice, and the record says so once both earlier trials are deleted" {
  tab = five_steady_pairs()
  go_on(tab, 12)
  fail_pair(tab)
  before = rows(tab)
  go_on(tab, 20)
  tab.visit("/")
  for id in [1, 2] { delete_trial(tab, id) }
  tab.visit("/?trial=3")
  expect tab.is_visible("Pair 7 of at most 10") and rows(tab) == before
  expect record(tab) == [
    "Trial 1 came earlier, with a 2% threshold, 10 runs and 95% confidence. It ended as unresolved after 5 pairs.",
    "Trial 2 came earlier, with a 2% threshold, 12 runs and 95% confidence. It ended as unresolved after 6 pairs.",
    "Each attempt is another chance of a fluke, and the confidence here covers this one alone.",
    kept_line(6, 2),
    "1 excluded pair couldn't be put back, since it has a timing that's missing or zero.",
  ]

  enter(tab, just_short[5..6])
  expect copied_report(tab).contains("\n- {kept_line(6, 2)}\n")
}

test "the box is unchecked at first, and then nothing is kept, even by a trial that had kept some" {
  tab = five_steady_pairs()
  if each(false, true) { go_on(tab, 20) }
  tab.click("Change…")
  expect tab.is_visible(keep) and not tab.is_checked(keep)
  tab.click(lock_in)
  expect tab.has_text(css(".interview"), "Pair 1 of")
    and not record(tab).any(it => it.contains("kept"))
  expect tab.count(css("td.reading")) == 0
}

test "the heading and the forecast follow the box" {
  tab = five_steady_pairs()
  ask_to_keep(tab, 20)
  odds = tab.texts(css(".prospects b"))
  left_out = "This forecast leaves out the kept timings. It's for a trial that starts from nothing, with all 20 runs."
  expect tab.is_visible(left_out) and tab.has_text(css(".hero"), "all of its timings carry over")
  tab.click(keep)
  expect not tab.is_visible(left_out)
    and tab.has_text(css(".hero"), "none of its timings carry over")
  expect tab.texts(css(".prospects b")) == odds
}

const no_room =
  "They use 10 runs, which leaves no room for another pair. That takes a budget of at least 12."

const fixed = "was fixed before the first timing, so it has to stay"
const taken = "Trial 2 has already taken them, and timings can be kept only once."

// Why the form says that the timings can't be kept.
fn reasons(tab: BrowserTab) -> List<Text> {
  lines = tab.texts(css(".plan .caution p"))
  expect lines.first() == "The timings can't be kept."
  expect lines.last() == "To start from nothing, uncheck the box."
  lines[1..lines.size - 1]
}

// The form gives this reason alone and starts nothing, until the box is unchecked.
fn expect_refusal(tab: BrowserTab, reason: Str) {
  expect reasons(tab) == [Text(reason)] and tab.is_disabled(lock_in)
  tab.press_in("How many runs can you afford?", "enter")
  expect tab.is_visible("Your trials (1)")
  tab.click(keep)
  tab.click(lock_in)
  expect tab.is_visible("Trial 2") and tab.has_text(css(".interview"), "Pair 1 of")
}

test "the form says why the timings can't be kept" {
  (question, answer, reason) = each(
    ("How many runs can you afford?", "10", Text(no_room)),
    ("How many runs can you afford?", "11", Text(no_room)),
    (
      "Timings are in",
      "Seconds",
      Text("They're in milliseconds, so the unit has to stay the same."),
    ),
    ("How small a slowdown matters?", "2.5", "The threshold {fixed} 2%."),
    ("Confidence", "90%", "The confidence {fixed} 95%."),
    ("How often does the clock tick?", "1", "The clock tick {fixed} blank."),
  )
  tab = five_steady_pairs()
  ask_to_keep(tab, 20)
  tab.type(question, answer)
  expect_refusal(tab, reason)
}

test "the form says why they can't be kept for other measures" {
  tab = begin_with(samples.paint_and_load(runs: 10))
  enter_measures(tab, [samples.paint, just_short])
  ask_to_keep(tab, 20)
  match each(0..3) {
    0 => {
      tab.type("Name of measure 2", "Script")
      expect_refusal(tab, "They have nothing for Script.")
    }
    1 => {
      tab.type("Threshold of measure 2", "5")
      expect_refusal(
        tab,
        "The thresholds of 5% for Paint and 2% for Load were fixed before the first timing, so they have to stay.",
      )
    }
    else => {
      for at in [2, 1] { tab.click("Remove measure {at}") }
      expect_refusal(
        tab,
        "Pairs are kept whole, so the measures have to stay Paint and Load, in that order.",
      )
    }
  }
}

test "the form gives every reason in order, until the timings are taken, and then only that" {
  tab = five_steady_pairs()
  ask_to_keep(tab, 10)
  tab.type("Timings are in", "Seconds")
  tab.type("How small a slowdown matters?", "3")
  tab.type("Confidence", "99%")
  tab.type("How often does the clock tick?", "1")
  expect reasons(tab) == [
    no_room,
    "They're in milliseconds, so the unit has to stay the same.",
    "The threshold {fixed} 2%.",
    "The confidence {fixed} 95%.",
    "The clock tick {fixed} blank.",
  ]

  go_on(open_tab("/?trial=1"), 20)
  expect reasons(tab) == ["{taken} Go to trial 2"]
  tab.type("How many runs can you afford?", "x")
  expect reasons(tab) == ["{taken} Go to trial 2"]
}

test "the timings of a trial that another tab decides aren't kept, or dropped without a word" {
  tab = begin()
  enter(tab, samples.slower[..4])
  ask_to_keep(tab, 60)
  enter(open_tab("/?trial=1"), samples.slower[4..])
  expect_refusal(tab, "Their trial has now been called real, which is final.")
}

test "timings are kept only once, even by a form that was open, and after their taker is deleted" {
  tab = begin(runs: 10)
  enter(tab, nearly_real[..5])
  waiting = open_tab("/?trial=1")
  ask_to_keep(waiting, 20)
  go_on(tab, 20)
  exclude(tab, 2, reason: "I ran the wrong build")
  tab.visit("/?trial=1")
  ask_to_keep(tab, 20)
  for form in [tab, waiting] {
    expect form.is_disabled(lock_in) and form.is_visible("{taken} Go to trial 2")
  }

  tab.click("Go to trial 2")
  go_on(tab, 30)
  enter(tab, nearly_real[5..])
  expect tab.is_visible("Trial 3") and tab.is_visible("The slowdown is real.")
  expect range(tab) == "+2.55% to +6.50%" and copied_report(tab).contains("Pairs excluded: 1.")
  expect standings(tab)[1] == "Excluded after pair 5: I ran the wrong build"

  tab.visit("/")
  for id in [2, 3] { delete_trial(tab, id) }
  tab.visit("/?trial=1")
  ask_to_keep(tab, 20)
  expect tab.is_visible("{taken} That trial has since been deleted.") and tab.is_disabled(lock_in)
  expect tab.count(css(".caution a")) == 0
  tab.click(keep)
  tab.click(lock_in)
  expect tab.is_visible("Trial 4") and tab.is_visible("Pair 1 of at most 10")
}

test "the largest budget has room to go on from 199 pairs, but not from 200" {
  set_time_limit(5m)
  pair_count = each(199, 200)
  tab = open_widest(pair_count)
  ask_to_keep(tab, 400)
  if pair_count == 200 {
    expect_refusal(
      tab,
      "They use 400 runs, so even the largest budget has no room for another pair.",
    )
  } else {
    tab.click(lock_in)
    expect tab.is_visible("Pair 200 of at most 200") and record(tab).has(kept_line(199, 1))
  }
}

test "the longest refusal fits a phone" {
  set_time_limit(120s)
  tab = open_widest(5)
  tab.resize(320, 800)
  ask_to_keep(tab, 10)
  tab.click("Remove measure 6")
  expect tab.count(css(".plan .caution p")) == 4
  expect not tab.overflows_horizontally(css("html, .card, .caution"))
}
