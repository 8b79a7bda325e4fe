// The steps that many page tests take.
import json
import test_tabs { BrowserTab, css, open_tab }
import ../rules/notebook { Notebook }
import ../rules/pair { Outcome, Reading, Timings }
import ../rules/plan { Plan, Threshold }
import ../rules/samples

pub fn begin(runs: Int = 40, tick: Str = "") -> BrowserTab {
  tab = open_tab("/")
  tab.type("What changed?", "Lazy fonts")
  tab.type("How many runs can you afford?", "{runs}")
  if tick != "" { tab.type("How often does the clock tick?", tick) }
  tab.click("Lock these in and begin")
  tab
}

// Opens `address` in a browser that has saved this notebook.
pub fn open_notebook(saved: [u8], address: Str) -> BrowserTab {
  tab = open_tab("/")
  tab.store(:unsent, "slowdown-notebook", saved.utf8_lossy())
  tab.visit(address)
  tab
}

pub fn enter(tab: BrowserTab, pairs: [(F64, F64)]) {
  for (old_time, new_time) in pairs {
    tab.type("Old build", "{old_time}")
    tab.type("New build", "{new_time}")
    tab.click("Record this pair")
  }
}

// The reason is one that the dialog suggests.
pub fn exclude(tab: BrowserTab, number: Int, reason: Str = "I mistyped a timing") {
  tab.click("Exclude pair {number}")
  tab.click(reason)
  tab.click("Exclude both runs")
}

pub fn exclude_in_own_words(tab: BrowserTab, number: Int, reason: Str) {
  tab.click("Exclude pair {number}")
  tab.type("Reason", reason)
  tab.click("Exclude both runs")
}

// Whatever has been typed has to be fit to keep, so that the dialog has nothing to warn of.
pub fn fail_pair(tab: BrowserTab) {
  tab.click("A run failed…")
  expect tab.count(css("dialog .caution")) == 0
  tab.click("The browser crashed")
  tab.click("Exclude both runs")
}

pub fn stop_early(tab: BrowserTab) {
  tab.click("Stop early…")
  tab.click("I ran out of time")
  tab.click("Stop as unresolved")
}

// The tab has to be on the first screen.
pub fn delete_trial(tab: BrowserTab, id: Int) {
  tab.click("Delete trial {id}")
  tab.click("Delete")
}

// Begins another trial with the same plan, and no timings.
pub fn start_over(tab: BrowserTab) {
  tab.click("Change…")
  tab.click("Lock these in and begin")
}

// Leaves the form that "Change…" opens ready to go on with this budget.
pub fn ask_to_keep(tab: BrowserTab, runs: Int) {
  tab.click("Change…")
  tab.type("How many runs can you afford?", "{runs}")
  tab.click("Keep the timings so far")
}

pub fn go_on(tab: BrowserTab, runs: Int) {
  ask_to_keep(tab, runs)
  tab.click("Lock these in and begin")
}

pub fn begin_with(plan: Plan) -> BrowserTab {
  var notebook = Notebook()
  id = notebook.start(plan, 1, Clock.now())
  open_notebook(json.encode(notebook), "/?trial={id}")
}

// Six measures with the widest names. Each pair has 17-digit timings, and all but the first have
// failed for the widest reason.
pub fn open_widest(pair_count: Int) -> BrowserTab {
  names = List.filled_by(6, at => "W".repeat(39) + "{at}")
  var notebook = Notebook()
  id = notebook.start(
    samples.plan_with(names.map(it => (it[..], Threshold(99.99))), runs: 400),
    1,
    Clock.now(),
  )
  (old_time, new_time) = (1200.0999999046326, 1223.8999999761581)
  notebook.apply(
    id,
    :record(0, :counted(List.filled(6, Timings { old_time, new_time })), Clock.now()),
  )
  for at in 1..pair_count {
    failed: Outcome = :failed(List.filled(6, Reading { old_time, new_time }), "W".repeat(200))
    notebook.apply(id, :record(at, failed, Clock.now()))
  }

  open_notebook(json.encode(notebook), "/?trial={id}")
}

pub fn type_measure(tab: BrowserTab, name: Str, old_text: Str, new_text: Str) {
  tab.type("{name}, old build", old_text)
  tab.type("{name}, new build", new_text)
}

// `measures` has each measure's pairs, of which it enters as many as the first has.
pub fn enter_measures(
  tab: BrowserTab,
  measures: [List<(F64, F64)>],
  names: [Str] = ["Paint", "Load"],
) {
  for at in 0..measures[0].size {
    for measure, pairs in measures {
      type_measure(tab, names[measure], "{pairs[at].0}", "{pairs[at].1}")
    }

    tab.click("Record this pair")
  }
}
