import ./samples { plan_of, record_each }
import ./trial { Trial, Verdict }

// `changes` has each measure's true change, in percent.
fn play_out(plan: Plan, changes: [F64], edit rng: random.Rng) -> Trial {
  var played = Trial(plan, 1, Clock.now())
  while not played.has_ended() {
    record_each(edit played, changes.map(change => {
      (old_noise, new_noise) = (1.0 + 0.015 * rng.normal(), 1.0 + 0.015 * rng.normal())
      List.filled(1, (100.0 * old_noise, (100.0 + change) * new_noise))
    }))

    if played.status() is :asking(asked) { played.answer(asked, false) }
  }

  played
}

fn expect_odds_as_played(odds: Odds, plan: Plan, changes: [F64]) {
  var rng = random.new(9000)
  trials = List.filled_by(500, _ => play_out(plan, changes, edit rng))

  // Two samples of 500 differ by a standard error of up to 3.2 points.
  for (chance, verdict) in [(odds.real, Verdict.real), (odds.negligible, Verdict.negligible)] {
    expect chance.is_near(F64(trials.count(it => it.status() == :ended(verdict))) / 5.0, 8.0)
  }

  expect (odds.typical_runs - trials.map(it => 2 * it.pairs.size).sorted()[250]).abs() <= 2
}

test "the forecast agrees with whole trials that are played out" {
  slowdown = each(-2.0, 0.0, 2.0, 5.0)
  expect_odds_as_played(Forecast(plan_of(24), 1.5).odds(slowdown), plan_of(24), [slowdown])
}

test "with several measures, it agrees with trials in which just one of them changes" {
  slowdown = each(-4.0, 0.0, 7.0)
  plan = samples.plan_with([("A", 6.0), ("B", 3.0), ("C", 3.0), ("D", 4.0)], runs: 24)
  expect changed_measure(plan) == 1
  expect_odds_as_played(Forecast(plan, 1.5).odds(slowdown), plan, [0.0, slowdown, 0.0, 0.0])
}

test "three measures are far less likely than one to come out negligible" {
  expect Forecast(samples.lettered_plan(3), 1.5).odds(0.0).negligible.is_near(18.0, 5.0)
  expect Forecast(plan_of(40), 1.5).odds(0.0).negligible.to_fixed(0) == "78"
}
