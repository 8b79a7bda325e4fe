import json
import ../rules/pair { Reading, Timings }
import ../rules/plan { Measure }
import ../rules/samples { trial_of }

fn steady_trial(new_time: F64) -> Trial {
  trial_of([
    [(1000.0, new_time + 1.5), (1000.0, new_time - 1.5), (1000.0, new_time), (1000.0, new_time)],
  ])
}

test "a change that's certain is said to be, even if the threshold isn't crossed" {
  expect weigh(steady_trial(900.0))
    == "All of that range is below the 2% threshold. The new build is faster."
  expect weigh(steady_trial(1010.0))
    == "All of that range is below the 2% threshold. The new build is slower, but by too little to matter."
  expect weigh(steady_trial(1020.0))
    == "The range lies on both sides of the 2% threshold. The new build is slower, but perhaps by too little to matter."
}

test "a change that rounds to zero has no sign or direction, even if it's certain" {
  trial = trial_of([List.filled(4, (100_001.0, each(99_999.0, 100_003.0)))])
  expect explain(Entry { trial }, :negligible)[..2] == [
    "The new build measured a change of 0.00%. With 95% confidence, the true change is between 0.00% and 0.00%.",
    "All of that range is below the 2% threshold.",
  ]
}

test "a range that a drift holds back isn't worded as a verdict" {
  trial = trial_of([samples.cold_and_slower])
  expect weigh(trial)
    == "The range clears the 2% threshold, but can't decide while the drift is unexplained."
}

test "every measure that's above its threshold is named, and every one that's still open" {
  (slow, unsure) = (List.filled(5, (112.0, 160.0)), List.filled(5, (1001.0, 1021.0)))
  measures = [slow, samples.noisy_load, samples.steady_load, slow, unsure, slow]
  expect weigh(samples.trial_of(measures, plan: samples.lettered_plan(6)))
    == "The ranges for A, D and F are all above their thresholds. The ranges for B and E are still open, on both sides of their thresholds. The new build is slower in E, but perhaps by too little to matter."
}

test "nor are several ranges worded as a verdict while a drift holds them back" {
  (load, cleared) = each(
    (samples.slow_load, "The range for Load is all above its threshold"),
    (List.filled(4, (1201.0, 1201.0)), "Every measure's range is all below its threshold"),
  )
  paint = [(451.0, 451.0)] + List.filled(3, (401.0, 401.0))
  expect weigh(samples.trial_of([paint, load], plan: samples.paint_and_load()))
    == "{cleared}, but that can't decide while the drift is unexplained."
}

// For 4 to 28 pairs, in percent. A separate program worked these out.
const chances_of_missing: List<Int> = [
  66, 59, 53, 48, 43, 39, 35, 31, 28, 25, 23, 21, 19, 17, 15, 14, 12, 11, 10, 9, 8, 7, 6, 6, 5,
]

test "just the negligible verdicts of under 29 counted pairs give the chance of missing a stall" {
  (threshold, verdict) =
    each(("20", Verdict.negligible), ("1", Verdict.real), ("10", Verdict.unresolved))
  for counted in 4..=32 {
    // At 10%, these pairs use up the budget. The threshold is then changed to get each verdict.
    var played = Trial(
      Plan { ..samples.plan_of(2 * counted + 4), measures: [Measure { threshold: 10.0 }] },
      1,
      Clock.now(),
    )
    played.record(
      0,
      :failed([Reading { old_time: 110.0, new_time: 121.0 }], "Crashed"),
      Clock.now(),
    )
    played.record(
      1,
      :excluded([Timings { old_time: 110.0, new_time: 121.0 }], "Busy", 2),
      Clock.now(),
    )
    samples.record_each(edit played, [List.filled(counted, (110.0, 121.0))])
    trial = json.decode<Trial>(
      json.encode(played).replace(`"threshold":10.00`, `"threshold":` + threshold)
    )
    expect trial.status() == :ended(verdict)

    expected: List<Text> = match chances_of_missing.get(counted - 4) {
      some(chance) if verdict == :negligible => [
        "If a stall hits one new run in ten, the chance that all {counted} counted pairs would miss it is {chance}%.",
      ]
      else => []
    }

    expect explain(Entry { trial }, verdict).filter(it => it.contains("stall")) == expected
  }
}
