// A verdict is worked out afresh from the saved timings, so every release has to judge them as the
// build that saved them did, to the last bit. The answers here came from those builds. If one of
// these tests fails, keep its answers, and give the change a new `Rule`.
import json
import test_tabs { css }
import ./rules/drift { Drift }
import ./rules/notebook { Notebook }
import ./rules/sequential { Interval }
import ./rules/trial { Trial }
import ./steps { open_notebook }

// The same interviews, as a build saved and judged them under each rule. Trials 11 to 15 score
// exactly the drift check's cutoff, so rounding alone decides between a question and a verdict.
const earlier_notebook: [u8] = embed "golden/earlier_rule.json"
const earlier_judgments: [u8] = embed "golden/earlier_rule.txt"
const present_notebook: [u8] = embed "golden/present_rule.json"
const present_judgments: [u8] = embed "golden/present_rule.txt"

// A float is printed with all the digits that it takes to tell it from its neighbors.
fn judgment(trial: Trial) -> List<Text> {
  status: Text = match trial.status() {
    :running => "running, {trial.next_order().name} next"
    :asking(_) => "asking"
    :ended(verdict) => verdict.name
  }

  [
    "status: {status}",
    "question: {describe_question(trial.open_question())}",
    "estimate: {trial.estimate().map(it => "{it}") else "none"}",
    "range: {describe_range(trial.interval())}",
    "put back: {describe_range(trial.interval_without_exclusions())}",
  ]
}

fn describe_question(question: Drift?) -> Text {
  asked = question else return "none"
  "{asked.cause.name} in {asked.from}..{asked.until}, by {asked.percent}"
}

fn describe_range(range: Interval?) -> Text { range.map(it => "{it.low} to {it.high}") else "none" }

fn judge_all(saved: [u8]) -> List<Text> {
  var lines = List<Text>()
  for id, entry in json.decode<Notebook>(saved.utf8_lossy()).entries {
    lines.push("{id} {entry.trial.plan.title}")
    lines += judgment(entry.trial).map(line => "{id}   {line}")
  }

  lines
}

test "each saved trial keeps its verdict, its question and its ranges" {
  (saved, judged) =
    each((earlier_notebook, earlier_judgments), (present_notebook, present_judgments))
  (lines, expected) = (judge_all(saved), judged.utf8_lossy())
  expect lines.size == expected.lines().size
  for at, line in expected.lines() { expect lines[at] == line }
}

// The test above runs as native code, and this one runs the JavaScript that's released.
test "the page gives those verdicts too, even after it has saved them again" with test_tabs {
  // The rules round the two millisecond trials on the cutoff in opposite ways.
  (saved, at_1200_ms, at_1500_ms) = each(
    (earlier_notebook, "in progress", "negligible"),
    (present_notebook, "negligible", "in progress"),
  )
  expected: List<Text> = [
    "real", "negligible", "real", "real", "unresolved", "unresolved", "unresolved", "in progress",
    "negligible", at_1200_ms, at_1500_ms, "negligible", "in progress", "in progress",
  ]
  tab = open_notebook(saved, "/")
  expect tab.texts(css(".outcome")).reversed() == expected

  tab.click("Lock these in and begin")
  tab.visit("/")
  expect tab.texts(css(".outcome")).reversed() == expected + ["in progress"]
}
