// A timing of zero can't count, and the record never passes it off as evidence that was put back.
import test_tabs { css, open_tab, role }
import ./rules/plan { Measure, Plan }
import ./rules/samples { just_short }
import ./testing/shown { copied_report, range, record }
import ./testing/steps { begin_with, enter, enter_measures, fail_pair, type_measure }

with test_tabs

test "zeros are refused, kept in a failed pair, and said not to have been put back" {
  tab = begin_with(samples.load_and_blocking())
  for _ in 0..2 {
    type_measure(tab, "Load", "1204", "1206")
    type_measure(tab, "Blocking", "0", "180")
    tab.click("Record this pair")
    expect tab.texts(role(:alert)) == [
      "Give a time above zero, since no change is a percentage of zero. If it's right, “A run failed…” keeps it in the record, but in no range.",
    ]
    fail_pair(tab)
  }

  enter_measures(tab, [just_short, samples.blocking], names: ["Load", "Blocking"])
  lines: List<Text> = [
    "With the excluded pairs put back, the range for Load would be −0.86% to +1.19%, which is all below the threshold.",
    "2 excluded pairs couldn't be put back for Blocking, since each has a timing that's missing or zero.",
  ]
  caveat = "This verdict may depend on 2 excluded pairs that couldn't be put back for Blocking."
  for _ in 0..2 {
    expect tab.is_visible("Any slowdown is negligible.") and tab.is_visible(caveat)
    expect tab.texts(css(".ranges dl > :nth-child(2) dd"))
      == ["−1.33% to +1.66%", "−1.45% to +1.35%"]
    expect record(tab)[1..] == lines
    expect tab.count(css("tr", text: "Blocking 0 180 –")) == 2
    written = copied_report(tab)
    expect (lines + [caveat]).all(it => written.contains(it))
    expect written.lines().count(it => it.contains("| Blocking | 0 | 180 | – |")) == 2
    tab.reload()
  }
}

test "a pair that failed with nothing typed couldn't be put back either" {
  has_failed = each(true, false)
  tab = begin_with(Plan { ..samples.plan_of(40), measures: [Measure { threshold: 10.0 }] })
  if has_failed { fail_pair(tab) }
  enter(tab, samples.blocking[..4])
  expect tab.is_visible("Any slowdown is negligible.")
  expect range(tab) == "−2.78% to +2.86%"
  for text in [tab.screen(), copied_report(tab)] {
    expect not text.contains("With the excluded pairs put back")
    for sentence in [
      "1 excluded pair couldn't be put back, since it has a timing that's missing or zero.",
      "This verdict may depend on 1 excluded pair that couldn't be put back.",
    ] {
      expect text.contains(sentence) == has_failed
    }
  }
}

test "the plan's form warns against a measure that can be zero" {
  tab = open_tab("/")
  if each(false, true) { tab.click("Judge several measures") }
  expect tab.has_text(css(".plan"), "Avoid a measure that can be zero")
}
