import ../rules/samples { trial_of }

fn steady_trial(new_time: F64) -> Trial {
  trial_of([
    (1000.0, new_time + 1.5),
    (1000.0, new_time - 1.5),
    (1000.0, new_time),
    (1000.0, new_time),
  ])
}

test "a change that's certain is said to be, even if the threshold isn't crossed" {
  expect weigh(steady_trial(900.0))
    == "All of that range is below the 2% threshold. The new build is faster."
  expect weigh(steady_trial(1010.0))
    == "All of that range is below the 2% threshold. The new build is slower, but by too little to matter."
  expect weigh(steady_trial(1020.0))
    == "The range lies on both sides of the 2% threshold. The new build is slower, but perhaps by too little to matter."
}

test "a range that a drift holds back isn't worded as a verdict" {
  trial = trial_of([(1300.0, 1431.0), (1000.0, 1101.0), (1010.0, 1110.0), (995.0, 1096.0)])
  expect weigh(trial)
    == "The range clears the 2% threshold, but can't decide while the drift is unexplained."
}

const dependence = "This verdict depends on the exclusions, so read their reasons in the record."

test "a real slowdown that exclusions leave unresolved is said to depend on them" {
  var trial = trial_of(samples.slower[..4], runs: 10)
  trial.exclude(0, "A backup ran")
  samples.record_all(edit trial, samples.slower[4..])
  expect trial.status() == :ended(:unresolved)
  expect explain(Entry { trial }, :unresolved).has(dependence)
}
