import ./samples { plan_of, record_all, trial_of }
import ./trial { Trial }

fn play_out(slowdown: F64, edit rng: random.Rng) -> Trial {
  var played = trial_of([], runs: 24)
  loop {
    (old_noise, new_noise) = (1.0 + 0.015 * rng.normal(), 1.0 + 0.015 * rng.normal())
    match played.status() {
      :running => record_all(edit played, [(100.0 * old_noise, (100.0 + slowdown) * new_noise)])
      :asking(asked) => played.answer(asked, false)
      :ended(_) => return played
    }
  }
}

test "the forecast agrees with whole trials that are played out" {
  slowdown = each(-2.0, 0.0, 2.0, 5.0)
  var rng = random.new(9000)
  trials = List.filled_by(500, _ => play_out(slowdown, edit rng))
  odds = Forecast(plan_of(24), 1.5).odds(slowdown)

  // Two samples of 500 differ by a standard error of up to 3.2 points.
  expect odds.real.is_near(F64(trials.count(it => it.status() == :ended(:real))) / 5.0, 8.0)
  expect odds.negligible.is_near(
    F64(trials.count(it => it.status() == :ended(:negligible))) / 5.0,
    8.0,
  )
  expect (odds.typical_runs - trials.map(it => 2 * it.pairs.size).sorted()[250]).abs() <= 2
}
