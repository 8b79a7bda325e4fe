import test_tabs { css, open_tab }
import ../testing/shown { copied_report, terms }
import ../testing/steps { begin, start_over }

with test_tabs

const tick_question = "How often does the clock tick?"

test "the plan that she gives is fixed, and outlasts a reload" {
  tab = open_tab("/")
  tab.type("What changed?", " Lazy fonts ")
  tab.type("How small a slowdown matters?", "1.5%")
  tab.type("How many runs can you afford?", "25")
  expect tab.is_visible("That's 12 pairs of old and new, and a run to spare.")
  tab.type("Confidence", "99%")
  tab.click("Lock these in and begin")
  tab.reload()
  expect tab.texts(css("h1")) == ["Lazy fonts"]
  expect terms(tab) == ["1.5%", "25 runs", "99%"]
}

test "a trial can't begin without a threshold and a budget" {
  (question, answer, hint) = each(
    (
      "How small a slowdown matters?",
      "0",
      "Give a percentage from 0.01 to 100, with at most two decimals.",
    ),
    ("How many runs can you afford?", "", "Give a whole number from 10 to 400."),
  )
  tab = open_tab("/")
  tab.type(question, answer)
  expect tab.is_visible(hint) and tab.is_disabled("Lock these in and begin")
}

test "the plan's form warns against a measure that can be zero" {
  tab = open_tab("/")
  if each(false, true) { tab.click("Judge several measures") }
  expect tab.has_text(css(".plan"), "Avoid a measure that can be zero")
}

test "a tick that's out of range or isn't a number is refused, and no trial begins" {
  tab = open_tab("/")
  tab.type(tick_question, each("0", "10001", "fast"))
  tab.press("enter")
  expect tab.is_visible("Give a number from 0.001 to 10000, with no comma, or leave it blank.")
  expect tab.is_disabled("Lock these in and begin")
  expect tab.stored(:unsent, "slowdown-notebook") is none
}

test "the tick is fixed with the plan, and “Change…” offers it again" {
  (answer, expected) = each(("0.001", "2% 40 runs 95% 0.001 ms"), ("", "2% 40 runs 95%"))
  tab = begin(tick: "15.625")
  tab.click("Change…")
  expect tab.value(tick_question) == "15.625"
  tab.type(tick_question, answer)
  tab.click("Lock these in and begin")
  expect terms(tab).join(" ") == expected
  tab.visit("/?trial=1")
  expect terms(tab) == ["2%", "40 runs", "95%", "15.625 ms"]
}

test "the tick is shown wherever its plan is" {
  plan = "a 2% threshold, 40 runs, 95% confidence and a clock tick of 16 ms."
  tab = begin(tick: "16")
  start_over(tab)
  expect tab.has_text(css(".disclosures"), "Trial 1 came earlier, with {plan}")
  tab.visit("/?trial=1")
  expect copied_report(tab).contains("before any timing, with {plan}")
  tab.visit("/")
  expect tab.count(css(".trials small"), showing: "0 of 40 runs · 16 ms clock tick") == 2
}

test "measures start at the threshold before them, and the single one comes back as it was" {
  single = "How small a slowdown matters?"
  tab = open_tab("/")
  tab.type(single, "3.5")
  tab.click("Judge several measures")
  expect [1, 2].map(it => tab.value("Threshold of measure {it}")) == ["3.5", "3.5"]
  tab.type("Threshold of measure 1", "5")
  tab.type("Threshold of measure 2", "7")
  tab.click("Add a measure")
  expect tab.value("Threshold of measure 3") == "7"
  for _ in 0..3 { tab.click("Remove measure 1") }
  expect tab.value(single) == "3.5"

  // The forecast doesn't use the tick, so a mistake there stops only the trial.
  tab.type(tick_question, "fast")
  expect tab.is_disabled("Lock these in and begin")
  expect tab.has_text(css(".prospects"), "If it's 7% slower")
}
