import ./plan { Threshold }
import ./samples { plan_of, record_all, trial_of }
import ./trial { Trial, Verdict }

fn play_out(slowdown: F64, edit rng: random.Rng) -> Trial {
  var played = trial_of([], runs: 24)
  loop {
    (old_noise, new_noise) = (1.0 + 0.015 * rng.normal(), 1.0 + 0.015 * rng.normal())
    match played.status() {
      :running => record_all(edit played, [(100.0 * old_noise, (100.0 + slowdown) * new_noise)])
      :asking(asked) => played.answer(asked, false)
      :ended(_) => return played
    }
  }
}

test "the forecast agrees with whole trials that are played out" {
  slowdown = each(-2.0, 0.0, 2.0, 5.0)
  var rng = random.new(9000)
  trials = List.filled_by(500, _ => play_out(slowdown, edit rng))
  odds = Forecast(plan_of(24), 1.5).odds(slowdown)

  // Two samples of 500 differ by a standard error of up to 3.2 points.
  expect odds.real.is_near(F64(trials.count(it => it.status() == :ended(:real))) / 5.0, 8.0)
  expect odds.negligible.is_near(
    F64(trials.count(it => it.status() == :ended(:negligible))) / 5.0,
    8.0,
  )
  expect (odds.typical_runs - trials.map(it => 2 * it.pairs.size).sorted()[250]).abs() <= 2
}

const four_measures: List<(Str, Threshold)> = [("A", 6.0), ("B", 3.0), ("C", 3.0), ("D", 4.0)]

fn play_out_four(slowdown: F64, edit rng: random.Rng) -> Trial {
  var played = Trial(samples.plan_with(four_measures, runs: 24), 1, Clock.now())
  while not played.has_ended() {
    samples.record_each(edit played, [0.0, slowdown, 0.0, 0.0].map(change => {
      (old_noise, new_noise) = (1.0 + 0.015 * rng.normal(), 1.0 + 0.015 * rng.normal())
      List.filled(1, (100.0 * old_noise, (100.0 + change) * new_noise))
    }))

    if played.status() is :asking(asked) { played.answer(asked, false) }
  }

  played
}

test "with several measures, it agrees with trials in which just one of them changes" {
  slowdown = each(-4.0, 0.0, 7.0)
  var rng = random.new(9000)
  trials = List.filled_by(500, _ => play_out_four(slowdown, edit rng))
  plan = samples.plan_with(four_measures, runs: 24)
  odds = Forecast(plan, 1.5).odds(slowdown)
  expect changed_measure(plan) == 1
  for (chance, verdict) in [(odds.real, Verdict.real), (odds.negligible, Verdict.negligible)] {
    expect chance.is_near(F64(trials.count(it => it.status() == :ended(verdict))) / 5.0, 8.0)
  }

  expect (odds.typical_runs - trials.map(it => 2 * it.pairs.size).sorted()[250]).abs() <= 2
}

test "three measures are far less likely than one to come out negligible" {
  expect Forecast(samples.lettered_plan(3), 1.5).odds(0.0).negligible.is_near(18.0, 5.0)
  expect Forecast(plan_of(40), 1.5).odds(0.0).negligible.to_fixed(0) == "78"
}
