import json
import random
import ../rules/notebook { Entry, Sequel }
import ../rules/pair { Build, Reading }
import ../rules/samples { plan_of, trial_of }
import ./disclosures
import ./draft { Draft, Field }
import ./tables
import ./verdicts

const dependence = "This verdict depends on the exclusions, so read their reasons in the record."

test "a real slowdown that exclusions leave unresolved is said to depend on them" {
  var trial = trial_of([samples.slower[..4]], plan: plan_of(10))
  trial.exclude(0, "A backup ran")
  samples.record_each(edit trial, [samples.slower[4..]])
  expect trial.status() == :ended(:unresolved)
  expect verdicts.explain(Entry { trial }, :unresolved).has(dependence)
}

test "a verdict depends on exclusions only if the ranges together would give another" {
  // Put back, either pair leaves its measure open. That matters only if the measure is the slow
  // one.
  wild = Reading { old_time: 800.0, new_time: 400.0 }
  blank = Reading { old_time: none, new_time: none }
  (readings, does_depend) = each(([wild, blank], false), ([blank, wild], true))
  var trial = Trial(samples.paint_and_load(), 1, Clock.now())
  trial.record(0, :failed(readings, "Crashed"), Clock.now())
  samples.record_each(edit trial, [samples.paint[..4], samples.slow_load[..4]])
  expect trial.status() == :ended(:real)
  expect verdicts.explain(Entry { trial }, :real).has(dependence) == does_depend
}

test "a trial that ends with a question open doesn't blame exclusions" {
  var trial = trial_of([samples.cold_and_slower])
  trial.stop("A new trial took its place")
  expect not verdicts.explain(Entry { trial }, :unresolved).has(dependence)
}

test "any verdict is said to depend on exclusions just when all the pairs would give another" (
  seed: u32,
) {
  var trial = Trial(samples.plan_of(16), seed, Clock.now()), rng = random.new(seed)
  new_time = 960.0 + 120.0 * rng.float()
  loop {
    match trial.status() {
      :asking(asked) => trial.answer(asked, false)
      :running if rng.below(4) == 0 and trial.pairs.last()?.is_counted() == true =>
        trial.exclude(trial.pairs.size - 1, "A backup ran")
      :running if rng.below(20) == 0 => trial.stop("I ran out of time")
      :running => samples.record_each(edit trial, [[(1000.0, new_time + 20.0 * rng.normal())]])
      :ended(verdict) => {
        with_all: Verdict = match trial.interval_without_exclusions(0) {
          some(range) if range.low > 2.0 => :real
          some(range) if range.high < 2.0 => :negligible
          else => :unresolved
        }

        expect verdicts.explain(Entry { trial }, verdict).has(dependence) == (with_all != verdict)
        return
      }
    }
  }
}

// What she may have typed for a run of a failed pair, and how the record has to show it.
table Typed | text: Str   | cell: Str {
  usual     | "1000"      | "1000"
  longer    | "1.1 s"     | "1100"
  zero      | "0"         | "0"
  long_zero | "-0,0 s"    | "0"
  blank     | ""          | "–"
  tiny      | "0.0000001" | "–"
}

// `failed` has a failed pair's four runs: the first measure's old and new, and then the second's.
type Failures = List<[Typed; 4]> where it.size <= 6

test "every excluded pair is either in a measure's range when put back, or counted as missing" (
  failed: Failures,
  has_exclusion: Bool,
  has_names: Bool,
  verdict: Verdict,
) {
  plan = if has_names { samples.lettered_plan(2) } else { plan_of(40) }
  count = plan.measures.size
  var trial = Trial(plan, 1, Clock.now())
  for runs in failed {
    var draft = Draft { position: trial.pairs.size }
    for at in 0..2 * count {
      draft = draft.with_text(Field { measure: at / 2, build: Build.all[at % 2] }, runs[at].text)
    }

    trial.record(draft.position, :failed(draft.readings(plan), "Crashed"), Clock.now())
  }

  if has_exclusion {
    samples.record_each(edit trial, List.filled(count, [(1000.0, 1000.0)]))
    trial.exclude(failed.size, "A backup ran")
  }

  new_time = if verdict == :real { 161.0 } else { 112.0 }
  if verdict == :unresolved { trial.stop("I ran out of time") }
  while not trial.has_ended() {
    samples.record_each(edit trial, List.filled(count, [(112.0, new_time)]))
  }

  expect trial.status() == :ended(verdict)
  entry = json.decode<Entry>(json.encode(Entry { trial }))
  record = disclosures.lines(entry, Sequel {}, Draft { position: trial.pairs.size })
  var is_any_missing = false
  for at, measure in plan.measures {
    pairs = failed.map(runs => [runs[2 * at], runs[2 * at + 1]])
    for place, runs in pairs {
      cells = tables.pair_rows(entry.trial)[place].measures[at]
      expect [cells.old_time, cells.new_time] == runs.map(it => Text(it.cell))
    }

    missing = pairs.count(runs => runs.any(it => it is not (:usual | :longer)))
    its_lines = record.filter(it => not has_names or it.contains(" for {measure.label()}"))
    expect its_lines
        .filter(it => it.contains("couldn't be put back"))
        .map(it => it.cut(' ').0.to_int())
      == if missing == 0 { [] } else { [some(missing)] }
    expect its_lines.any(it => it.starts_with("With the excluded pairs put back"))
      == (has_exclusion or missing < failed.size)
    if missing > 0 { is_any_missing = true }
  }

  expect verdicts.explain(entry, verdict).any(it => it.contains("may depend"))
    == (is_any_missing and verdict != :unresolved)
}
