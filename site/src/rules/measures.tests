// Trials that judge several measures from the same runs.
import json
import random
import ./pair { Outcome, Reading, Timings }
import ./plan { Confidence, Percent, Plan, Tick }
import ./samples { agree, lettered_plan, paint, paint_and_load, trial_of }
import ./sequential { Interval }
import ./trial { Refused, Trial, Verdict }

fn ranges(trial: Trial) -> List<Text> {
  List.filled_by(
    trial.plan.measures.size,
    at => trial.interval(at).map(it => "{it.low.to_fixed(2)} to {it.high.to_fixed(2)}") else "none",
  )
}

test "one measure that's above its threshold is enough for “real”" {
  trial = trial_of([paint[..4], samples.slow_load[..4]], plan: paint_and_load())
  expect trial.status() == :ended(:real) and trial.findings() == [:negligible, :real]
  expect ranges(trial) == ["-4.32 to 4.52", "2.64 to 7.18"]
}

test "“negligible” waits for every measure" {
  var trial = trial_of([paint[..4], samples.steady_load[..4]], plan: paint_and_load())
  expect trial.status() == :running and trial.findings() == [:negligible, none]
  samples.record_each(edit trial, [paint[4..], samples.steady_load[4..]])
  expect trial.status() == :ended(:negligible)
  expect ranges(trial) == ["-1.88 to 2.02", "-1.17 to 1.15"]
}

test "four pairs are enough for a range with three measures, but not with four" {
  (count, pair_count) = each((3, 4), (4, 5))
  pairs = List.filled(pair_count, (112.0, 112.0))
  expect ranges(trial_of(List.filled(count, pairs[1..]), plan: lettered_plan(count)))
    .all(it => it == "none")
  trial = trial_of(List.filled(count, pairs), plan: lettered_plan(count))
  expect trial.status() == :ended(:negligible)
  expect ranges(trial) == List.filled(count, Text("-0.89 to 0.90"))
}

test "a pair that lacks a measure, or has one too many, is neither recorded nor read back" {
  var trial = trial_of([paint[..1], samples.slow_load[..1]], plan: paint_and_load())
  expect samples.record_each(edit trial, List.filled(each(1, 3), paint)) fails Refused {}
  saved = json.encode(trial)
  expect json.try_decode<Trial>(saved) == trial
  expect json.try_decode<Trial>(saved.replace(`{"old_time":401,"new_time":403},`, "")) is none
}

test "the question is about the first measure that drifts, and its answer covers them all" {
  (first_paint, measure) = each(((401.0, 403.0), 1), ((451.0, 453.0), 0))
  is_excluded = each(true, false)
  cold_load = [(1501.0, 1504.0)] + samples.steady_load[1..4]
  var trial = trial_of([[first_paint] + paint[1..4], cold_load], plan: paint_and_load())
  :asking(asked) = trial.status() else panic("the first pair is slow")
  expect (asked.cause, asked.from, asked.until, asked.measure) == (:warm_up, 0, 1, measure)
  trial.answer(asked, is_excluded)
  expect trial.status() == :running and (ranges(trial) == ["none", "none"]) == is_excluded

  samples.record_each(edit trial, [paint[4..], samples.steady_load[4..]])
  expect trial.open_question() is none
  expect json.try_decode<Trial>(json.encode(trial)) == trial
}

test "a drift in one measure holds back another's verdict" {
  var trial =
    trial_of([[(451.0, 453.0)] + paint[1..4], samples.slow_load[..4]], plan: paint_and_load())
  :asking(asked) = trial.status() else panic("the first pair is slow")
  trial.answer(asked, false)
  expect trial.status() == :ended(:real)
}

test "a saved answer about a measure that isn't in the plan can't be read" {
  var trial = trial_of([paint[..4], samples.cold_start], plan: paint_and_load())
  :asking(asked) = trial.status() else panic("the first pair is slow")
  trial.answer(asked, false)
  expect json.try_decode<Trial>(json.encode(trial).replace(`"measure":1`, `"measure":2`)) is none
}

// The model keeps its own lists of each measure's pairs, and follows README.md's words.
fn model_range(pairs: [Timings], plan: Plan) -> Interval? {
  (n, risk) = (F64(pairs.size), plan.confidence.risk / F64(plan.measures.size))
  root = (risk * risk * 0.25 / (n + 0.25)).pow(1.0 / n)
  if pairs.size < 4 or root * (n + 0.25) <= 0.25 { return none }
  ratios = pairs.map(it => (it.new_time / it.old_time).ln())
  mean = ratios.sum() / n
  spread = (ratios.sum(it => (it - mean).powi(2)) / n).sqrt()
  times = pairs.flat_map(it => [F64(it.old_time), F64(it.new_time)])
  step = try [1000.0, 100.0, 10.0, 1.0].first_where(
    size => times.all(it => it / size == (it / size).round())
  )
  shortest = try times.min()
  widening = max(step / shortest - 2.0 * spread, (plan.tick.map(it => F64(it)) else 0.0) / shortest)
  margin = spread * ((n + 0.25) * (1.0 - root) / (root * (n + 0.25) - 0.25)).sqrt() + widening
  Interval { low: 100.0 * (mean - margin).expm1(), high: 100.0 * (mean + margin).expm1() }
}

fn model_verdict(measures: [List<Timings>], plan: Plan) -> Verdict {
  var below = 0
  for at, pairs in measures {
    range = model_range(pairs, plan) else continue
    threshold = F64(plan.measures[at].threshold)
    if range.low > threshold { return :real }
    if range.high < threshold { below += 1 }
  }

  if below == measures.size { :negligible } else { :unresolved }
}

test "each range, and the verdict, agree with a plain model after every pair" (
  seed: u32,
  confidence: Confidence,
  has_tick: Bool,
) {
  var rng = random.new(seed)
  count = 2 + rng.below(5)
  var measures = lettered_plan(count).measures.map(it => it)
  for edit measure in measures { measure.threshold = Percent.units(100 + rng.below(900)) }
  tick: Tick? = if has_tick { 4.0 } else { none }
  plan = Plan { ..samples.plan_of(30), measures, confidence, tick }

  // Each measure has its own step, usual number of steps and slowdown.
  clocks =
    List.filled_by(count, _ => (Int(10).pow(rng.below(4)), 50 + rng.below(200), rng.below(7)))
  var trial = Trial(plan, seed, Clock.now())
  var counted = List.filled(count, List<Timings>()), put_back = List.filled(count, List<Timings>())
  while not trial.has_ended() {
    timings = clocks.map(((step, usual, slowdown)) => Timings {
      old_time: F64(step * (usual + rng.below(2))),
      new_time: F64(step * (usual + slowdown + rng.below(2))),
    })

    var outcome: Outcome = :counted(timings)
    if rng.below(5) == 0 {
      readings = timings.map(it => Reading {
        old_time: if rng.below(4) == 0 { none } else { it.old_time },
        new_time: if rng.below(4) == 0 { none } else { it.new_time },
      })

      outcome = :failed(readings, "Crashed")
      for at, reading in readings {
        if reading.old_time is not none and reading.new_time is not none {
          put_back[at].push(timings[at])
        }
      }
    } else {
      for at, both in timings {
        counted[at].push(both)
        put_back[at].push(both)
      }
    }

    trial.record(trial.pairs.size, outcome, Clock.now())
    if trial.status() is :asking(asked) { trial.answer(asked, false) }
    if rng.below(6) == 0 and outcome is :counted(_) and not trial.has_ended() {
      trial.exclude(trial.pairs.size - 1, "A backup ran")
      for edit pairs in counted { _ = pairs.pop() }
    }

    expect json.try_decode<Trial>(json.encode(trial)) == trial
    for at in 0..count {
      for (range, pairs) in [
        (trial.interval(at), counted[at]),
        (trial.interval_without_exclusions(at), put_back[at]),
      ] {
        expect agree(range, model_range(pairs, plan), within: 1e-7, share: 1e-9)
      }
    }

    // An exclusion can tip the order, which holds a verdict back.
    lean = trial.pairs
      .filter(it => it.is_counted())
      .sum(it => if it.order == :old_first { 1 } else { -1 })
    verdict = if lean.abs() <= 1 { model_verdict(counted, plan) } else { Verdict.unresolved }
    expect trial.status()
      == if verdict == :unresolved and trial.pairs.size < 15 { :running } else { :ended(verdict) }
  }
}

test "six measures that are each just at their threshold are “real” less often than the risk" {
  var rng = random.new(4), false_alarms = 0
  for _ in 0..400 {
    var trial = Trial(Plan { ..lettered_plan(6), confidence: :ninety, runs: 20 }, 1, Clock.now())
    while not trial.has_ended() {
      samples.record_each(edit trial, List.filled_by(6, _ => [
        (1000.0, 1020.0 * (0.01 * rng.normal()).exp()),
      ]))
      if trial.status() is :asking(asked) { trial.answer(asked, false) }
    }

    if trial.status() == :ended(:real) { false_alarms += 1 }
  }

  expect 1 <= false_alarms <= 20
}
