// Leaving a pair unfinished. A timing takes minutes to get, so one that she has typed never goes
// without a word, and one that can't count is never passed off as having been put back.
import json
import test_tabs { css, role }
import ../rules/notebook { Notebook }
import ../rules/plan { Measure, Plan }
import ../rules/samples { just_short }
import ../testing/shown { copied_report, range, record, verdict }
import ../testing/steps {
  begin, begin_with, enter, enter_measures, exclude, fail_pair, open_notebook, start_over,
  stop_early, type_measure,
}

with test_tabs

test "stopping early is unresolved" {
  tab = begin()
  stop_early(tab)
  expect tab.is_visible("The question is unresolved.")
  expect tab.is_visible(
    "The trial was stopped early: “I ran out of time”. That is not evidence that nothing changed."
  )
}

test "stopping early doesn't hide a pair that was typed" {
  tab = begin()
  enter(tab, samples.noisy[..2])
  tab.type("Old build", "1111")
  tab.type("New build", "1.777 s")
  stop_early(tab)
  expect record(tab) == [
    "The trial ended before pair 3 was recorded. What had been typed doesn't count: “1111” for the old build and “1.777 s” for the new build.",
  ]
}

test "giving up on a pair warns of a timing that can't be kept" {
  tab = begin()
  tab.type("Old build", "1,250")
  tab.click("A run failed…")
  expect tab.texts(css("dialog .caution")) == [
    "“1,250” can't be read as a timing, so it won't be in the record. To keep it, cancel and correct it.",
  ]
}

test "each timing that was typed is quoted with its measure" {
  tab = begin_with(samples.paint_and_load())
  type_measure(tab, "Paint", "401", "")
  type_measure(tab, "Load", "1,201", "1399")
  tab.click("A run failed…")
  expect tab.texts(css("dialog .caution")) == [
    "“1,201”, for Load in the old build, can't be read as a timing, so it won't be in the record. To keep it, cancel and correct it.",
  ]
  tab.click("Cancel")
  stop_early(tab)
  expect record(tab).has(
    "The trial ended before pair 1 was recorded. What had been typed doesn't count: “401” for Paint in the old build, “1,201” for Load in the old build and “1399” for Load in the new build."
  )
}

// Every way for a pair's form to go, apart from recording it or deleting its trial.
type Exit = give_up | stop | revise | decide_by_excluding

test "however a pair is left, the timings that were typed are in the record and the report" {
  set_time_limit(5m)
  exit = each(Exit.all)
  var notebook = Notebook()
  id = notebook.start(samples.plan_of(14), 1, Clock.now())
  for at, recorded in samples.trial_of([[(1200.0, 900.0)] + samples.slower]).pairs {
    notebook.apply(id, :record(at, recorded.outcome, Clock.now()))
  }

  // No other figure on the page has these digits.
  typed = [each("", "987651"), each("", "987652")]
  tab = open_notebook(json.encode(notebook), "/?trial=1")
  tab.type("Old build", typed[0])
  tab.type("New build", typed[1])
  match exit {
    :give_up => fail_pair(tab)
    :stop => stop_early(tab)
    :revise => start_over(tab)
    :decide_by_excluding => exclude(tab, 1, reason: "I ran the wrong build")
  }

  tab.visit("/?trial=1")
  for text in [tab.texts(css(".ledger"))[0], copied_report(tab)] {
    expect typed.all(it => text.contains(it))
    expect text.contains("before pair 7 was recorded")
      == (exit != :give_up and typed.any(it => it != ""))
  }
}

test "zeros are refused, kept in a failed pair, and said not to have been put back" {
  tab = begin_with(samples.load_and_blocking())
  for _ in 0..2 {
    type_measure(tab, "Load", "1204", "1206")
    type_measure(tab, "Blocking", "0", "180")
    tab.click("Record this pair")
    expect tab.texts(role(:alert)) == [
      "Give a time above zero, since no change is a percentage of zero. If it's right, “A run failed…” keeps it in the record, but in no range.",
    ]
    fail_pair(tab)
  }

  enter_measures(tab, [just_short, samples.blocking], names: ["Load", "Blocking"])
  lines: List<Text> = [
    "With the excluded pairs put back, the range for Load would be −0.86% to +1.19%, which is all below the threshold.",
    "2 excluded pairs couldn't be put back for Blocking, since each has a timing that's missing or zero.",
  ]
  caveat = "This verdict may depend on 2 excluded pairs that couldn't be put back for Blocking."
  for _ in 0..2 {
    expect tab.is_visible("Any slowdown is negligible.") and tab.is_visible(caveat)
    expect tab.texts(css(".ranges dl > :nth-child(2) dd"))
      == ["−1.33% to +1.66%", "−1.45% to +1.35%"]
    expect record(tab)[1..] == lines
    expect tab.count(css("tr", text: "Blocking 0 180 –")) == 2
    written = copied_report(tab)
    expect (lines + [caveat]).all(it => written.contains(it))
    expect written.lines().count(it => it.contains("| Blocking | 0 | 180 | – |")) == 2
    tab.reload()
  }
}

test "a pair that failed with nothing typed couldn't be put back either" {
  has_failed = each(true, false)
  tab = begin_with(Plan { ..samples.plan_of(40), measures: [Measure { threshold: 10.0 }] })
  if has_failed { fail_pair(tab) }
  enter(tab, samples.blocking[..4])
  expect tab.is_visible("Any slowdown is negligible.")
  expect range(tab) == "−2.78% to +2.86%"
  for text in [tab.screen(), copied_report(tab)] {
    expect not text.contains("With the excluded pairs put back")
    for sentence in [
      "1 excluded pair couldn't be put back, since it has a timing that's missing or zero.",
      "This verdict may depend on 1 excluded pair that couldn't be put back.",
    ] {
      expect text.contains(sentence) == has_failed
    }
  }
}

test "each measure puts back the failed pairs that it can, and the verdict counts the rest" {
  tab = begin_with(samples.load_and_blocking())
  type_measure(tab, "Load", "1204", "")
  type_measure(tab, "Blocking", "50.2", "50.1")
  fail_pair(tab)
  type_measure(tab, "Load", "1204", "1206")
  type_measure(tab, "Blocking", "0", "180")
  fail_pair(tab)
  enter_measures(tab, [just_short, samples.blocking], names: ["Load", "Blocking"])
  expect verdict(tab)[0] == "Any slowdown is negligible."
  expect verdict(tab).last()
    == "This verdict may depend on 2 excluded pairs that couldn't be put back for Load and Blocking."
  expect record(tab)[1..] == [
    "With the excluded pairs put back, the range for Load would be −1.05% to +1.38%, which is all below the threshold.",
    "1 excluded pair couldn't be put back for Load, since it has a timing that's missing or zero.",
    "With the excluded pairs put back, the range for Blocking would be −1.21% to +1.07%, which is all below the threshold.",
    "1 excluded pair couldn't be put back for Blocking, since it has a timing that's missing or zero.",
  ]
}
