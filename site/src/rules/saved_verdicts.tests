// A verdict is worked out afresh from the saved timings, so every release has to judge them as the
// release that saved them did, to the last bit. The answers here came from those releases. If one
// of these tests fails, keep its answers, and give the change a new `Rule`.
import codec
import json
import random
import sha256
import test_tabs { css }
import ../testing/steps { open_notebook }
import ./drift { Drift }
import ./notebook { Notebook }
import ./pair { Reading }
import ./plan { Confidence, Measure, Percent, Plan, Unit }
import ./samples { plan_of, record_each }
import ./sequential { Interval }
import ./trial { Rule, Trial }

// The same interviews, as a release saved and judged them under each rule. Trials 11 to 15 score
// exactly the drift check's cutoff, so rounding alone decides between a question and a verdict.
const earlier_notebook: [u8] = embed "../golden/earlier_rule.json"
const earlier_judgments: [u8] = embed "../golden/earlier_rule.txt"
const present_notebook: [u8] = embed "../golden/present_rule.json"
const present_judgments: [u8] = embed "../golden/present_rule.txt"

// The first release with measures saved and judged this one.
const measures_notebook: [u8] = embed "../golden/measures.json"
const measures_judgments: [u8] = embed "../golden/measures.txt"

// A float is printed with all the digits that it takes to tell it from its neighbors.
fn judgment(trial: Trial) -> List<Text> {
  status: Text = match trial.status() {
    :running => "running, {trial.next_order().name} next"
    :asking(_) => "asking"
    :ended(verdict) => verdict.name
  }

  var lines: List<Text> = [
    "status: {status}",
    "question: {describe_question(trial.open_question())}",
  ]
  for at in 0..trial.plan.measures.size {
    lines.push("estimate: {trial.estimate(at).map(it => "{it}") else "none"}")
    lines.push("range: {describe_range(trial.interval(at))}")
    lines.push("put back: {describe_range(trial.interval_without_exclusions(at))}")
  }

  lines
}

fn describe_question(question: Drift?) -> Text {
  asked = question else return "none"
  "{asked.cause.name} in {asked.from}..{asked.until}, by {asked.percent}"
}

fn describe_range(range: Interval?) -> Text { range.map(it => "{it.low} to {it.high}") else "none" }

fn judge_all(saved: [u8]) -> List<Text> {
  var lines = List<Text>()
  for id, entry in json.decode<Notebook>(saved.utf8_lossy()).entries {
    lines.push("{id} {entry.trial.plan.title}")
    lines += judgment(entry.trial).map(line => "{id}   {line}")
  }

  lines
}

test "each saved trial keeps its verdict, its question and its ranges" {
  (saved, judged) = each(
    (earlier_notebook, earlier_judgments),
    (present_notebook, present_judgments),
    (measures_notebook, measures_judgments),
  )
  (lines, expected) = (judge_all(saved), judged.utf8_lossy())
  expect lines.size == expected.lines().size
  for at, line in expected.lines() { expect lines[at] == line }
}

// The test above runs as native code, and this one runs the JavaScript that's released.
test "the page gives those verdicts too, even after it has saved them again" with test_tabs {
  // The rules round the two millisecond trials on the cutoff in opposite ways.
  (saved, at_1200_ms, at_1500_ms) = each(
    (earlier_notebook, "in progress", "negligible"),
    (present_notebook, "negligible", "in progress"),
  )
  expected: List<Text> = [
    "real", "negligible", "real", "real", "unresolved", "unresolved", "unresolved", "in progress",
    "negligible", at_1200_ms, at_1500_ms, "negligible", "in progress", "in progress",
  ]
  tab = open_notebook(saved, "/")
  expect tab.texts(css(".outcome")).reversed() == expected

  tab.click("Lock these in and begin")
  tab.visit("/")
  expect tab.texts(css(".outcome")).reversed() == expected + ["in progress"]
}

// A tab that was opened before a release has to go on reading them. The release before measures
// gave these digests.
test "trials that name no measures are saved just as they were before measures" {
  (saved, expected) =
    each((earlier_notebook, "a1999c8400e0460d"), (present_notebook, "481e63afd5bad4df"))
  saved_again = json.encode(json.decode<Notebook>(saved.utf8_lossy()))
  expect codec.hex(sha256.sha256(saved_again)[..8]) == expected
}

// The notebooks hold what's worth reading. The tests below pin far more trials, by a digest.
fn digest(trials: [Trial]) -> Text {
  codec.hex(sha256.sha256(trials.flat_map(judgment).join("\n"))[..8])
}

fn trial_under(rule: Rule, plan: Plan, seed: u32) -> Trial {
  match rule {
    :ignores_unit => samples.earlier_trial(plan, seed)
    :in_seconds => Trial(plan, seed, Clock.now())
  }
}

// Each pair's ticks above the usual time. These score exactly the cutoff, whatever that time is.
const on_the_cutoff: List<List<(Int, Int)>> = [
  [(0, 1), (0, 1), (1, 1), (0, 0), (0, 0), (0, 0)],
  [(1, 1), (1, 0), (0, 1), (0, 0), (0, 0), (0, 0)],
  [(0, 1), (0, 0), (0, 1), (0, 1), (0, 1), (0, 0), (0, 0), (0, 0), (0, 0), (0, 0)],
  [(0, 0), (0, 0), (0, 0), (0, 0), (0, 0), (0, 1), (0, 0), (0, 1), (0, 1), (0, 1)],
]

test "a drift that scores exactly the cutoff is rounded as it always was" {
  (rule, question_count, expected) =
    each((Rule.ignores_unit, 41, "deb13df70ffadac3"), (Rule.in_seconds, 24, "46727eb93804970f"))
  trials = cutoff_trials(rule)
  expect trials.count(it => it.status() is :asking(_)) == question_count
  expect digest(trials) == expected
}

// There are 64, on a clock that ticks every 100 ms.
fn cutoff_trials(rule: Rule) -> List<Trial> {
  var trials = List<Trial>()
  for ticks in on_the_cutoff {
    for usual in 3..19 {
      var trial =
        trial_under(rule, Plan { ..plan_of(40), measures: [Measure { threshold: 0.01 }] }, 1)
      record_each(edit trial, [
        ticks.map(it => (F64(100 * (usual + it.0)), F64(100 * (usual + it.1)))),
      ])
      trials.push(trial)
    }
  }

  trials
}

test "300 drawn interviews are judged as they always were, after every move" {
  (rule, expected) =
    each((Rule.ignores_unit, "f89e4b7234660f44"), (Rule.in_seconds, "51cd5282281f479e"))
  trials = List.filled_by(300, seed => play(rule, u32(seed))).flat_map(it => it)
  expect trials.any(it => it.pairs.size == 200)
  expect digest(trials) == expected
}

// The releases that gave these answers saved no such field, and chose the order afresh.
fn without_held_order(trial: Trial) -> Trial {
  json.decode<Trial>(json.encode(trial).replace(`"held_order"`, `"unknown"`))
}

// Returns the trial as it stood after each move. It draws only by `below`, whose numbers stay the
// same from one release of Stet to the next.
fn play(rule: Rule, seed: u32) -> List<Trial> {
  var rng = random.new(seed), history = List<Trial>(), heat = 0
  plan = Plan {
    title: "Drawn",
    measures: [Measure { threshold: Percent.units(1 + rng.below(600)) }],
    runs: if seed % 20 == 0 { 400 } else { 10 + rng.below(70) },
    confidence: Confidence.all[rng.below(3)],
    unit: Unit.all[rng.below(2)],
  }

  var trial = trial_under(rule, plan, seed)

  // These are in ticks of a clock, whose tick is from 0.1 ms to 10 s.
  exponent = rng.below(6) - 4 - plan.unit.power_of_ten
  (usual, slowdown, noise) = (10 + rng.below(200), rng.below(6), 1 + rng.below(6))
  while not trial.has_ended() {
    at = rng.below(trial.pairs.size + 1)
    if trial.status() is :asking(asked) {
      trial.answer(asked, rng.below(2) == 0)
    } else if rng.below(10) == 0 and trial.pairs.get(at)?.is_counted() == true {
      trial.exclude(at, "A backup ran")
      trial = without_held_order(trial)
    } else {
      if rng.below(8) == 0 { heat = rng.below(8) }
      old_time = F64.from_decimal(usual + heat + rng.below(noise), exponent)
      new_time = F64.from_decimal(usual + heat + slowdown + rng.below(noise), exponent)
      if rng.below(12) == 0 {
        trial.record(
          trial.pairs.size,
          :failed([Reading { old_time, new_time }], "Crashed"),
          Clock.now(),
        )
      } else {
        record_each(edit trial, [[(old_time, new_time)]])
      }
    }

    history.push(trial)
  }

  history
}
