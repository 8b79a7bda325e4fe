import json
import ./pair { Reading }
import ./samples { plan_of, record_each, trial_of }

test "a clear slowdown is called real as soon as the interval clears the threshold" {
  expect trial_of([samples.slower[..4]]).status() == :running
  expect trial_of([samples.slower]).status() == :ended(:real)
  expect trial_of([samples.slower], plan: plan_of(10)).status() == :ended(:real)
}

test "steady timings that agree are called negligible" {
  expect trial_of([samples.unchanged]).status() == :ended(:negligible)
}

test "running out of runs is unresolved, even when the new build looks faster" {
  trial = trial_of([samples.noisy], plan: plan_of(each(10, 11)))
  expect trial.estimate(0) is some(percent) and percent < 0.0
  expect trial.status() == :ended(:unresolved)
}

test "nothing changes after a verdict" {
  var trial = trial_of([samples.slower])
  expect record_each(edit trial, [[(1.0, 1.0)]]) fails Refused {}
  expect trial.exclude(0, "I don't like it") fails Refused {}
  expect trial.stop("Never mind") fails Refused {}
}

test "the same pair can't be recorded or excluded twice" {
  var trial = trial_of([samples.noisy[..2]])
  expect trial.record(
    1,
    :failed([Reading { old_time: none, new_time: none }], "Crashed"),
    Clock.now(),
  ) fails Refused {}
  trial.exclude(0, "A backup ran")
  expect trial.exclude(0, "Another reason") fails Refused {}
}

test "excluded and failed pairs use up runs, but aren't evidence" {
  var trial = trial_of([[(100.0, 300.0), (100.0, 110.0)]], plan: plan_of(10))
  trial.exclude(0, "A backup ran")
  trial.record(2, :failed([Reading { old_time: 500.0, new_time: none }], "Crashed"), Clock.now())
  expect trial.pairs_left() == 2
  expect trial.estimate(0)?.to_fixed(3) == "10.000"
}

test "a drift holds the verdict back until it's answered" {
  var trial = trial_of([samples.cold_and_slower])
  :asking(asked) = trial.status() else panic("the first pair is slow")
  expect record_each(edit trial, [[(1.0, 1.0)]]) fails Refused {}
  trial.answer(asked, false)
  expect trial.status() == :ended(:real)
}

test "a question isn't asked again, whichever way it's answered" {
  var trial = trial_of([samples.cold_start])
  is_excluded = each(true, false)
  :asking(asked) = trial.status() else panic("the first pair is slow")
  trial.answer(asked, is_excluded)
  expect trial.answer(asked, is_excluded) fails Refused {}
  record_each(edit trial, [[(1020.0, 990.0)]])
  expect trial.status() == :running
  expect trial.pairs.map(it => it.is_counted()) == [not is_excluded, true, true, true, true]
}

test "heat that she chose to keep isn't asked about again, unless it gets worse" {
  var trial = trial_of([samples.noisy[..3] + [(1200.0, 1220.0), (1225.0, 1195.0)]])
  :asking(asked) = trial.status() else panic("the last two pairs are slow")
  trial.answer(asked, false)
  record_each(edit trial, [[(1180.0, 1240.0), (1500.0, 1560.0), (1550.0, 1500.0)]])
  expect trial.status() is :asking(Drift { cause: :heat, from: 6, until: 8, .. })
}

test "a borderline drift is treated alike in either unit" {
  in_seconds = samples.borderline_drift.map(it => (it.0 / 1000.0, it.1 / 1000.0))
  expect trial_of([samples.borderline_drift]).status()
    == trial_of([in_seconds], plan: Plan { ..plan_of(40), unit: :seconds }).status()
}

test "an earlier trial keeps its question about a borderline drift" {
  var trial = samples.earlier_trial(samples.plan_of(40), 1)
  record_each(edit trial, [samples.borderline_drift])
  expect trial.status() is :asking(Drift { cause: :warm_up, from: 0, until: 3, .. })
}

test "exclusions that tip the order hold the verdict back until it's even again" {
  var trial = trial_of([[]])
  for at in 0..8 {
    new_time = if trial.next_order() == :old_first { 1100.0 } else { 900.0 }
    record_each(edit trial, [[(2000.0 - new_time, new_time + F64(at))]])
  }

  for at in 0..8 {
    if trial.pairs[at].order == :new_first { trial.exclude(at, "It disagrees with me") }
  }

  expect trial.interval(0)?.finding(2.0) == :real and trial.status() == :running
  expect trial.next_order() == :new_first
}

test "a saved trial reads back, unless it has been edited to break a rule" {
  var trial = trial_of([samples.noisy + [(1000.0, 1000.0)]], plan: plan_of(14))
  trial.exclude(0, "A backup ran")
  saved = json.encode(trial)
  expect json.try_decode<Trial>(saved) == trial
  expect json.try_decode<Trial>(saved.replace("A backup ran", " ")) is none
  expect json.try_decode<Trial>(saved.replace(`"runs":14`, `"runs":10`)) is none
}

test "a pair is asked for in an order that isn't ahead, and is recorded in that order" (seed: u32) {
  var trial = Trial(samples.plan_of(60), seed, Clock.now()), rng = random.new(seed)
  var requests = List<Order>(), usual = 1000.0
  while not trial.has_ended() {
    if trial.status() is :running and requests.size == trial.pairs.size {
      order = trial.next_order()
      counting = trial.pairs.filter(it => it.is_counted())
      expect 2 * counting.count(it => it.order == order) <= counting.size
      requests.push(order)
    }

    at = rng.below(trial.pairs.size + 1)
    if rng.below(3) == 0 and trial.pairs.get(at)?.is_counted() == true {
      trial.exclude(at, "A backup ran")
    } else if trial.status() is :asking(asked) {
      trial.answer(asked, rng.below(2) == 0)
    } else {
      if rng.below(5) == 0 { usual = 1000.0 + 200.0 * rng.float() }
      record_each(edit trial, [[(usual + 20.0 * rng.normal(), 1.02 * usual + 20.0 * rng.normal())]])
    }

    trial = json.decode<Trial>(json.encode(trial))
    expect trial.pairs.map(it => it.order) == requests[..trial.pairs.size]
  }
}
