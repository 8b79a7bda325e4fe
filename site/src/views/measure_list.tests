import test_tabs { BrowserTab, css, open_tab }
import ../rules/samples
import ../testing/shown { number_in, sides_and_ranges }
import ../testing/steps { enter_measures }

with test_tabs

const begin = "Lock these in and begin"

fn plan_measures(measures: [(Str, Str)]) -> BrowserTab {
  tab = open_tab("/")
  tab.click("Judge several measures")
  for at, (name, threshold) in measures {
    if at >= 2 { tab.click("Add a measure") }
    tab.type("Name of measure {at + 1}", name)
    tab.type("Threshold of measure {at + 1}", threshold)
  }

  tab
}

fn labeled_terms(tab: BrowserTab) -> Text { tab.texts(css(".terms > span")).join(", ") }

test "the measures are fixed with the plan, shown wherever it is, and offered by “Change…”" {
  tab = plan_measures([(" Paint ", "5"), ("Load", "2")])
  tab.type("How many runs can you afford?", "10")
  tab.click(begin)
  enter_measures(tab, [samples.paint, samples.noisy_load])
  expect tab.is_visible("The question is unresolved.")
  expect sides_and_ranges(tab)
    == ["Below its threshold", "−1.88% to +2.02%", "Still open", "−7.02% to +9.22%"]

  tab.click("Change…")
  expect [1, 2].map(
    it => "{tab.value("Name of measure {it}")} {tab.value("Threshold of measure {it}")}"
  ) == ["Paint 5", "Load 2"]
  tab.click("Add a measure")
  tab.type("Name of measure 3", "Script")
  tab.type("Threshold of measure 3", "7.5")
  tab.click(begin)
  two = "thresholds of 5% for Paint and 2% for Load"
  three = "thresholds of 5% for Paint, 2% for Load and 7.5% for Script"
  expect labeled_terms(tab)
    == "Paint threshold 5%, Load threshold 2%, Script threshold 7.5%, Budget 10 runs, Confidence 95%"
  expect tab.is_visible(
    "Trial 1 came earlier, with {two}, 10 runs and 95% confidence. It ended as unresolved after 5 pairs."
  )

  tab.visit("/?trial=1")
  expect labeled_terms(tab)
    == "Paint threshold 5%, Load threshold 2%, Budget 10 runs, Confidence 95%"
  expect tab.is_visible(
    "Trial 2 came later, with {three}, 10 runs and 95% confidence. It had no verdict after 0 pairs."
  )
  tab.visit("/")
  expect tab.texts(css(".trials small")).map(it => Text(it.split_text(" · ").list()[2]))
    == [Text(three), Text(two)]
}

test "no trial begins with a bad name or threshold, and the form says why" {
  no_name = "Give this measure a name, such as “First paint”."
  (name, threshold, hint) = each(
    (Text(""), "2", no_name),
    (Text(" \u{200b} "), "2", no_name),
    ("a".repeat(41), "2", "Give a name of at most 40 characters."),
    (Text(" load "), "2", "Another measure has this name, apart from any capitals."),
    (Text("Paint"), "0", threshold_hint),
  )
  tab = plan_measures([("Load", "2"), ("Script", "2"), (name, threshold)])
  tab.press("enter")
  expect tab.is_visible(hint) and tab.is_disabled(begin)
  expect tab.stored(:unsent, "slowdown-notebook") is none

  tab.click("Remove measure 3")
  expect not tab.is_visible(hint) and not tab.is_disabled(begin)
}

test "there can't be seven measures, or just one with a name" {
  tab = plan_measures(["A", "B", "C", "D", "E", "F"].map(name => (name, "3")))
  expect tab.is_disabled("Add a measure") and not tab.is_disabled(begin)
  for number in [2, 1, 4, 3, 1] { tab.click("Remove measure {number}") }
  expect tab.value("Name of measure 1") == "D" and tab.is_disabled(begin)
  expect tab.is_visible("Add a second measure, or remove this one to judge a single timing.")

  tab.click("Remove measure 1")
  tab.click(begin)
  expect labeled_terms(tab) == "Threshold 2%, Budget 40 runs, Confidence 95%"
}

test "the focus follows the measures as they come and go" {
  tab = open_tab("/")
  tab.click("Judge several measures")
  expect tab.is_focused("Name of measure 1")
  tab.click("Add a measure")
  expect tab.is_focused("Name of measure 3")
  for (removed, focused) in [
    (3, "Name of measure 2"),
    (1, "Name of measure 1"),
    (1, "Judge several measures"),
  ] {
    tab.click("Remove measure {removed}")
    expect tab.is_focused(focused)
  }
}

test "the forecast is for the whole trial, and says where it puts the change" {
  tab = plan_measures([("Paint", "2"), ("", "2"), ("Script", "2")])
  expect number_in(tab.texts(css(".prospects b"))[0]).is_near(18.0, 5.0)
  expect tab.is_visible(
    "This is for the whole trial's verdict. It takes the measures as independent and equally noisy. It puts the true change in Paint, the first with the smallest threshold, and leaves the others unchanged."
  )
  tab.type("Threshold of measure 1", "5")
  expect tab.has_text(css(".outlook"), "the true change in measure 2,")
  expect tab.has_text(css(".prospects"), "If it's 4% slower")
  expect number_in(tab.attribute(css(".odds .threshold"), "x1"))
    == number_in(tab.attribute(css(".odds .x-tick", text: "+2%"), "x"))
}

test "a practice trial can be changed to have measures, each with noise of its own" {
  tab = open_tab("/")
  for label in ["A close call", "Change…", "Judge several measures"] { tab.click(label) }
  tab.type("Name of measure 1", "Paint")
  tab.type("Name of measure 2", "Load")
  tab.click(begin)
  tab.click("Simulate this pair")
  timings = tab.texts(css("td.reading:not(:last-child)")).map(it => "{it} ms")
  expect tab.texts(css(".last-pair dd")) == timings and Set.of(timings).size == 4
}
