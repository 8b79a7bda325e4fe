import test_tabs
import ../rules/plan { Threshold }
import ../rules/samples
import ../testing/shown { asks_for_old_first, copied_report, record, verdict }
import ../testing/steps {
  begin, begin_with, enter, enter_measures, exclude, exclude_in_own_words, open_notebook,
  stop_early,
}

with test_tabs

test "a real slowdown ends the interview early" {
  tab = begin()
  enter(tab, samples.slower)
  expect verdict(tab) == [
    "The slowdown is real.",
    "The new build measured 9.45% slower. With 95% confidence, the true change is between +4.24% and +14.92%.",
    "All of that range is above the 2% threshold.",
  ]
  expect tab.is_visible("Verdict after 5 pairs") and not tab.is_visible("Record this pair")
}

test "a negligible slowdown isn't described as no change" {
  tab = begin()
  enter(tab, samples.unchanged)
  expect verdict(tab) == [
    "Any slowdown is negligible.",
    "The new build measured 0.10% slower. With 95% confidence, the true change is between −1.03% and +1.25%.",
    "All of that range is below the 2% threshold. A smaller slowdown is still possible.",
    "If a stall hits one new run in ten, the chance that all 4 counted pairs would miss it is 66%.",
  ]
}

test "running out of runs is unresolved, and says that it proves nothing" {
  tab = begin(runs: 10)
  enter(tab, samples.noisy)
  expect verdict(tab) == [
    "The question is unresolved.",
    "The budget of 10 runs ran out first. That is not evidence that nothing changed.",
    "The new build measured 0.16% faster. With 95% confidence, the true change is between −11.20% and +12.26%.",
    "The range lies on both sides of the 2% threshold.",
  ]
}

test "a trial with no counted pair rules nothing out, even with its one pair put back" {
  tab = begin()
  enter(tab, samples.just_short[..1])
  exclude(tab, 1)
  stop_early(tab)
  expect verdict(tab)[2..]
    == ["No pair was counted.", "There are too few counted pairs to rule anything out."]
  expect record(tab)
    == ["With the excluded pairs put back, there would be too few pairs to rule anything out."]
}

test "the report has the verdict, the plan and every pair" {
  tab = begin()
  var orders = List<Text>()
  for timings in [(1200.0, 900.0)] + samples.slower {
    orders.push(if asks_for_old_first(tab) { "old, new" } else { "new, old" })
    enter(tab, [timings])
  }

  exclude_in_own_words(tab, 1, "ps | grep found a <video>")
  copied = copied_report(tab)
  lines = copied.lines()
  expect lines[0] == "# Lazy fonts" and lines[2] == "**The slowdown is real.**"
  expect lines[4].contains("between +4.24% and +14.92%")
  expect copied.contains("with a 2% threshold, 40 runs and 95% confidence.")
  expect copied.contains("Pairs counted: {orders[1..].count(it => it == "old, new")} with the old")
  expect copied.contains("- Pairs excluded: 1.\n- With the excluded pairs put back")

  rows = lines.filter(line => line.starts_with("| "))
  expect rows.size == 7
  expect rows[1].starts_with("| 1 | {orders[0]} | 1200 | 900 | −25.00% |")
  expect rows[1].ends_with(`| Excluded after pair 6: ps \| grep found a \<video> |`)
  expect rows[6].starts_with("| 6 | {orders[5]} | 1005 | 1120 | +11.44% |")

  tab.click("Download")
  expect tab.downloads().map(it => (it.name, it.text())) == [("slowdown-trial-1.md", copied)]
}

test "a negligible verdict and its report give the chance of missing a stall" {
  ticking: List<(F64, F64)> = [
    (3008.0, 3008.0), (3008.0, 3024.0), (3024.0, 3008.0), (3008.0, 3008.0), (3024.0, 3024.0),
  ]
  (tick, pairs, chance) = each(("", List.filled(4, (112.0, 112.0)), 66), ("16", ticking, 59))
  sentence = "If a stall hits one new run in ten, the chance that all {pairs.size} counted pairs would miss it is {chance}%."
  tab = begin(tick: tick)
  enter(tab, pairs)
  expect tab.is_visible(sentence) and copied_report(tab).contains(sentence)
}

// The release before ticks saved this trial, which has four pairs of 112 and 112.
const before_ticks: [u8] = embed "../golden/before_ticks.json"

test "a saved trial keeps its verdict and its range, and gives that chance too" {
  tab = open_notebook(before_ticks, "/?trial=1")
  expect verdict(tab) == [
    "Any slowdown is negligible.",
    "The new build measured a change of 0.00%. With 95% confidence, the true change is between −0.89% and +0.90%.",
    "All of that range is below the 2% threshold. A smaller slowdown is still possible.",
    "If a stall hits one new run in ten, the chance that all 4 counted pairs would miss it is 66%.",
  ]
}

test "a real verdict names the slow measure, and any that's still open" {
  (paint_threshold, still_open) = each(
    (Threshold(5.0), ""),
    (Threshold(2.0), " The range for Paint is still open, on both sides of its threshold."),
  )
  tab = begin_with(samples.plan_with([("Paint", paint_threshold), ("Load", 2.0)]))
  enter_measures(tab, [samples.paint[..4], samples.slow_load])
  expect verdict(tab) == [
    "The slowdown is real.",
    "The range for Load is all above its threshold.{still_open}",
    "The new build measured 4.89% slower in Load. With 95% confidence, the true change is between +2.64% and +7.18%.",
  ]
}

test "a negligible verdict on several measures gives the chance of missing a stall once" {
  tab = begin_with(samples.paint_and_load())
  enter_measures(tab, [samples.paint, samples.steady_load])
  expect verdict(tab) == [
    "Any slowdown is negligible.",
    "Every measure's range is all below its threshold. A smaller slowdown is still possible.",
    "If a stall hits one new run in ten, the chance that all 5 counted pairs would miss it is 59%.",
  ]
  for text in [tab.screen(), copied_report(tab)] {
    expect text.split_text("stall").list().size == 2
  }
}

test "an unresolved verdict names the measure that's still open" {
  tab = begin_with(samples.paint_and_load(runs: 10))
  enter_measures(tab, [samples.paint, samples.noisy_load])
  expect verdict(tab) == [
    "The question is unresolved.",
    "The budget of 10 runs ran out first. That is not evidence that nothing changed.",
    "The range for Load is still open, on both sides of its threshold.",
  ]
}
