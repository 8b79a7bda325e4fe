// The claims stop at the Notebook. These check that the page hands it the right trial's id, and
// saves the result over nothing that another tab has done.
import test_tabs { BrowserTab, css, open_tab }
import ./rules/samples
import ./testing/steps { ask_to_keep, begin, begin_with, delete_trial, enter, go_on, start_over }

with test_tabs

fn timings_of(id: Int) -> List<Text> {
  open_tab("/?trial={id}").texts(css("td.reading")).chunks(3).map(it => "{it[0]} {it[1]}")
}

// Takes these steps as another tab would, while `tab` is frozen and hears nothing of them.
fn unheard_by(tab: BrowserTab, steps: fn(BrowserTab)) {
  other = open_tab("/", browser: "elsewhere")
  other.store(:unsent, "slowdown-notebook", saved_by(tab))
  steps(other)
  tab.store(:unsent, "slowdown-notebook", saved_by(other), is_heard: false)
}

fn saved_by(tab: BrowserTab) -> Text {
  tab.stored(:unsent, "slowdown-notebook") else panic("nothing is saved")
}

test "three trials that are typed into at once keep their own timings, when one is deleted" {
  tabs = [begin(), begin(), begin()]
  for at, tab in tabs { tab.type("Old build", "100{at}") }
  for at, tab in tabs { tab.type("New build", "110{at}") }
  for tab in tabs { tab.click("Record this pair") }
  for at, tab in tabs { tab.type("Old build", "99{at}") }

  delete_trial(open_tab("/"), 2)
  expect tabs[1].is_visible("That trial isn't here")
  expect timings_of(1) == ["1000 1100"] and timings_of(3) == ["1002 1102"]
  expect tabs[0].value("Old build") == "990" and tabs[2].value("Old build") == "992"
}

test "a tab that has missed a change neither loses a new trial nor brings back a deleted one" {
  _ = begin()
  tab = begin()
  unheard_by(tab, other => {
    delete_trial(other, 1)
    other.click("Lock these in and begin")
    enter(other, [(300.0, 310.0)])
  })

  enter(tab, [(200.0, 210.0)])
  expect timings_of(2) == ["200 210"] and timings_of(3) == ["300 310"]
  expect open_tab("/?trial=1").is_visible("That trial isn't here")
}

test "a late pair for a deleted trial is refused, and doesn't reach the next one" {
  tab = begin()
  tab.type("Old build", "200")
  tab.type("New build", "210")
  unheard_by(tab, other => {
    delete_trial(other, 1)
    other.click("Lock these in and begin")
  })

  tab.click("Record this pair")
  expect tab.is_visible("That wasn't recorded, because the trial had already moved on.")
  expect open_tab("/?trial=2").is_visible("Pair 1 of at most 20")
}

test "half a pair from a notebook that was damaged doesn't turn up in a new trial" {
  tabs = [begin(), begin()]
  for tab in tabs { tab.type("Old build", "1234") }
  tabs[0].store(:unsent, "slowdown-notebook", "not a notebook")

  tab = begin()
  expect tab.is_visible("Trial 1") and tab.value("Old build") == ""
  start_over(tab)
  expect tab.is_visible("Trial 2") and tab.value("Old build") == ""
}

test "going on keeps a pair that the tab hadn't heard of, or else says why it can't" {
  (runs, shown) = each(
    (20, "Pair 6 of at most 10"),
    (
      10,
      "They use 10 runs, which leaves no room for another pair. That takes a budget of at least 12.",
    ),
  )
  tab = begin()
  enter(tab, samples.noisy[..4])
  ask_to_keep(tab, runs)
  unheard_by(tab, other => {
    other.visit("/?trial=1")
    enter(other, samples.noisy[4..])
  })

  tab.click("Lock these in and begin")
  expect tab.is_visible(shown)
  expect open_tab("/?trial=1").is_visible("Pair 6 of at most 20") == (runs == 10)
}

test "a tab that hadn't heard that the timings were taken can't keep them again" {
  tab = begin()
  enter(tab, samples.noisy[..2])
  ask_to_keep(tab, 20)
  unheard_by(tab, other => {
    other.visit("/?trial=1")
    go_on(other, 20)
  })

  tab.click("Lock these in and begin")
  expect tab.is_visible("Your trials (2)") and tab.is_visible("Go to trial 2")
}

test "typing in one field changes no other, even one that the tab hadn't heard was filled" {
  labels = ["Paint, old build", "Paint, new build", "Load, old build", "Load, new build"]
  (first, second) = (each(0..4), each(0..4))
  tab = begin_with(samples.paint_and_load())
  other = open_tab("/", browser: "elsewhere")
  other.store(:unsent, "slowdown-notebook", saved_by(tab))
  other.visit("/?trial=1")
  other.type(labels[first], "1")
  tab.store(:unsent, "slowdown-drafts", other.stored(:unsent, "slowdown-drafts"), is_heard: false)
  tab.type(labels[second], "2")
  for at, label in labels {
    expect tab.value(label) == if at == second { "2" } else if at == first { "1" } else { "" }
  }
}
