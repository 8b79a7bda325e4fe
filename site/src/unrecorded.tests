// A timing takes minutes to get, so one that she has typed never goes without a word.
import json
import test_tabs { css }
import ./rules/notebook { Notebook }
import ./rules/samples
import ./testing/shown { copied_report, record }
import ./testing/steps {
  begin, begin_with, enter, exclude, fail_pair, open_notebook, start_over, stop_early, type_measure,
}

with test_tabs

test "stopping early doesn't hide a pair that was typed" {
  tab = begin()
  enter(tab, samples.noisy[..2])
  tab.type("Old build", "1111")
  tab.type("New build", "1.777 s")
  stop_early(tab)
  expect record(tab) == [
    "The trial ended before pair 3 was recorded. What had been typed doesn't count: “1111” for the old build and “1.777 s” for the new build.",
  ]
}

test "giving up on a pair warns of a timing that can't be kept" {
  tab = begin()
  tab.type("Old build", "1,250")
  tab.click("A run failed…")
  expect tab.texts(css("dialog .caution")) == [
    "“1,250” can't be read as a timing, so it won't be in the record. To keep it, cancel and correct it.",
  ]
}

test "each timing that was typed is quoted with its measure" {
  tab = begin_with(samples.paint_and_load())
  type_measure(tab, "Paint", "401", "")
  type_measure(tab, "Load", "1,201", "1399")
  tab.click("A run failed…")
  expect tab.texts(css("dialog .caution")) == [
    "“1,201”, for Load in the old build, can't be read as a timing, so it won't be in the record. To keep it, cancel and correct it.",
  ]
  tab.click("Cancel")
  stop_early(tab)
  expect record(tab).has(
    "The trial ended before pair 1 was recorded. What had been typed doesn't count: “401” for Paint in the old build, “1,201” for Load in the old build and “1399” for Load in the new build."
  )
}

// Every way for a pair's form to go, apart from recording it or deleting its trial.
type Exit = give_up | stop | revise | decide_by_excluding

test "however a pair is left, the timings that were typed are in the record and the report" {
  set_time_limit(5m)
  exit = each(Exit.all)
  var notebook = Notebook()
  id = notebook.start(samples.plan_of(14), 1, Clock.now())
  for at, recorded in samples.trial_of([[(1200.0, 900.0)] + samples.slower]).pairs {
    notebook.apply(id, :record(at, recorded.outcome, Clock.now()))
  }

  // No other figure on the page has these digits.
  typed = [each("", "987651"), each("", "987652")]
  tab = open_notebook(json.encode(notebook), "/?trial=1")
  tab.type("Old build", typed[0])
  tab.type("New build", typed[1])
  match exit {
    :give_up => fail_pair(tab)
    :stop => stop_early(tab)
    :revise => start_over(tab)
    :decide_by_excluding => exclude(tab, 1, reason: "I ran the wrong build")
  }

  tab.visit("/?trial=1")
  for text in [tab.texts(css(".ledger"))[0], copied_report(tab)] {
    expect typed.all(it => text.contains(it))
    expect text.contains("before pair 7 was recorded")
      == (exit != :give_up and typed.any(it => it != ""))
  }
}
