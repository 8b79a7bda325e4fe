import ./drift { Cause }
import ./trial { Verdict }

fn play_out(scenario: Scenario, seed: u32) -> Trial {
  var played = Trial(scenario.plan(), seed, Clock.now())
  loop {
    match played.status() {
      :running =>
        played.record(played.pairs.size, :counted(scenario.next_pair(played)), Clock.now())
      :asking(asked) => played.answer(asked, true)
      :ended(_) => return played
    }
  }
}

test "each scenario usually ends as it's meant to" {
  (scenario, verdict) = each(
    (Scenario.cold_start, Verdict.real),
    (Scenario.hot_laptop, Verdict.negligible),
    (Scenario.close_call, Verdict.unresolved),
  )
  trials = List.filled_by(100, seed => play_out(scenario, u32(seed)))
  expect trials.count(it => it.status() == :ended(verdict)) >= 85
}

test "a cold or a hot machine usually gets the right question" {
  (scenario, cause) = each((Scenario.cold_start, Cause.warm_up), (Scenario.hot_laptop, Cause.heat))
  trials = List.filled_by(100, seed => play_out(scenario, u32(seed)))
  expect trials.count(it => it.answers.first()?.drift.cause == cause) >= 80
}
