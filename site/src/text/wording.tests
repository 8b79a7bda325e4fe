import random
import ../rules/samples { trial_of }

fn steady_trial(new_time: F64) -> Trial {
  trial_of([
    (1000.0, new_time + 1.5),
    (1000.0, new_time - 1.5),
    (1000.0, new_time),
    (1000.0, new_time),
  ])
}

test "a change that's certain is said to be, even if the threshold isn't crossed" {
  expect weigh(steady_trial(900.0))
    == "All of that range is below the 2% threshold. The new build is faster."
  expect weigh(steady_trial(1010.0))
    == "All of that range is below the 2% threshold. The new build is slower, but by too little to matter."
  expect weigh(steady_trial(1020.0))
    == "The range lies on both sides of the 2% threshold. The new build is slower, but perhaps by too little to matter."
}

test "a range that a drift holds back isn't worded as a verdict" {
  trial = trial_of([(1300.0, 1431.0), (1000.0, 1101.0), (1010.0, 1110.0), (995.0, 1096.0)])
  expect weigh(trial)
    == "The range clears the 2% threshold, but can't decide while the drift is unexplained."
}

const dependence = "This verdict depends on the exclusions, so read their reasons in the record."

test "a real slowdown that exclusions leave unresolved is said to depend on them" {
  var trial = trial_of(samples.slower[..4], runs: 10)
  trial.exclude(0, "A backup ran")
  samples.record_all(edit trial, samples.slower[4..])
  expect trial.status() == :ended(:unresolved)
  expect explain(Entry { trial }, :unresolved).has(dependence)
}

test "a trial that ends with a question open doesn't blame exclusions" {
  var trial = trial_of([(1300.0, 1431.0), (1000.0, 1101.0), (1010.0, 1110.0), (995.0, 1096.0)])
  trial.stop("A new trial took its place")
  expect not explain(Entry { trial }, :unresolved).has(dependence)
}

test "any verdict is said to depend on exclusions just when all the pairs would give another" (
  seed: u32,
) {
  var trial = Trial(samples.plan_of(16), seed, Clock.now()), rng = random.new(seed)
  new_time = 960.0 + 120.0 * rng.float()
  loop {
    match trial.status() {
      :asking(asked) => trial.answer(asked, false)
      :running if rng.below(4) == 0 and trial.pairs.last()?.is_counted() == true =>
        trial.exclude(trial.pairs.size - 1, "A backup ran")
      :running if rng.below(20) == 0 => trial.stop("I ran out of time")
      :running => samples.record_all(edit trial, [(1000.0, new_time + 20.0 * rng.normal())])
      :ended(verdict) => {
        put_back: Verdict = match trial.interval_without_exclusions() {
          some(range) if range.low > 2.0 => :real
          some(range) if range.high < 2.0 => :negligible
          else => :unresolved
        }

        expect explain(Entry { trial }, verdict).has(dependence) == (put_back != verdict)
        return
      }
    }
  }
}
