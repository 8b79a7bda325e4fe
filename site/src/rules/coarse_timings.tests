// How the step and the tick widen a range, and that the unit makes no difference. These play drawn
// interviews, on clocks that tick anywhere from every microsecond to every 100 seconds.
import json
import random
import ../text/typed
import ./pair { Outcome, Reading, Timing, Timings }
import ./plan { Confidence, Plan, Tick, Unit }
import ./samples { agree, plan_of }
import ./sequential { Interval }
import ./trial { Trial }

// Durations here are whole nanoseconds, so that the model's step is exact.
const one_second = 1_000_000_000

// Types the duration in either unit, with trailing zeros, into a trial that's kept in `unit`.
fn type_in(nanoseconds: Int, unit: Unit, edit rng: random.Rng) -> Timing {
  text = if rng.below(2) == 0 {
    "{nanoseconds / one_second}.{(nanoseconds % one_second).zero_pad(9)} s"
  } else {
    "{nanoseconds / 1_000_000}.{(nanoseconds % 1_000_000).zero_pad(6)} ms"
  }

  typed.timing(text, unit) else panic("{text} is a timing")
}

// Returns the trial as it stood after each move. Its seed alone decides the durations.
fn play(take trial: Trial) -> List<Trial> {
  var rng = random.new(trial.seed), history = List<Trial>()
  tick = Int(10).pow(3 + rng.below(9))
  (usual, slowdown, noise) = (5 + rng.below(100), rng.below(4), 1 + rng.below(3))
  while not trial.has_ended() {
    if trial.status() is :asking(asked) {
      trial.answer(asked, rng.below(2) == 0)
    } else if rng.below(8) == 0 and trial.pairs.find_last_where(it => it.is_counted()) is some(at) {
      trial.exclude(at, "A backup ran")
    } else {
      // Now and then, one timing has a digit more than the rest.
      timings = [usual, usual + slowdown].map(ticks => {
        extra = if rng.below(20) == 0 { tick / 10 } else { 0 }
        type_in((ticks + rng.below(noise)) * tick + extra, trial.plan.unit, edit rng)
      })

      outcome: Outcome = if rng.below(10) == 0 {
        :failed([Reading { old_time: timings[0], new_time: timings[1] }], "Crashed")
      } else {
        :counted([Timings { old_time: timings[0], new_time: timings[1] }])
      }

      trial.record(trial.pairs.size, outcome, Clock.now())
    }

    history.push(trial)
  }

  history
}

// The range as README.md describes it, worked out plainly.
fn model_range(pairs: [Timings], plan: Plan, largest_step: Int) -> Interval? {
  spreads = try sequential.margin_in_spreads(pairs.size, plan.confidence.risk)
  scale = if plan.unit == :seconds { 1e9 } else { 1e6 }
  durations = pairs
    .flat_map(it => [it.old_time, it.new_time])
    .map(it => (it * scale).round().to_int() else panic("a timing is finite"))
  var step = largest_step
  while durations.any(it => it % step != 0) { step /= 10 }

  ratios = pairs.map(it => (it.new_time / it.old_time).ln())
  mean = ratios.sum() / F64(ratios.size)
  spread = (ratios.sum(it => (it - mean).powi(2)) / F64(ratios.size)).sqrt()
  shortest = F64(try durations.min())
  by_step = max(0.0, F64(step) / shortest - 2.0 * spread)
  by_tick = 1e6 * (plan.tick.map(it => F64(it)) else 0.0) / shortest
  margin = spreads * spread + max(by_step, by_tick)
  Interval { low: 100.0 * (mean - margin).expm1(), high: 100.0 * (mean + margin).expm1() }
}

fn expect_modeled_ranges(trial: Trial, largest_step: Int, share: F64 = 0.0) {
  (counted, put_back) = (
    trial.pairs.filter_map(it => it.counted_timings(0)),
    trial.pairs.filter_map(it => it.timings(0)),
  )
  expect agree(trial.interval(0), model_range(counted, trial.plan, largest_step), share: share)
  expect agree(
    trial.interval_without_exclusions(0),
    model_range(put_back, trial.plan, largest_step),
    share: share,
  )
}

test "each range is widened by the step of its own timings" (
  seed: u32,
  confidence: Confidence,
  unit: Unit,
) {
  for trial in play(Trial(Plan { ..plan_of(30), confidence, unit }, seed, Clock.now())) {
    expect_modeled_ranges(trial, one_second)
  }
}

test "the same durations give exactly the same answers in every unit" (
  seed: u32,
  confidence: Confidence,
) {
  answers = Unit.all.map(unit => {
    history = play(Trial(Plan { ..plan_of(30), confidence, unit }, seed, Clock.now()))
    history.map(
      it => (it.status(), it.estimate(0), it.interval(0), it.interval_without_exclusions(0))
    )
  })

  for in_unit in answers { expect in_unit == answers[0] }
}

test "an earlier trial's step is at most one of its own unit" (
  seed: u32,
  confidence: Confidence,
  unit: Unit,
) {
  for trial in play(samples.earlier_trial(Plan { ..plan_of(30), confidence, unit }, seed)) {
    expect_modeled_ranges(trial, if unit == :seconds { one_second } else { one_second / 1000 })
  }
}

test "the present rule's range is given just when a trial's own is narrower" (
  seed: u32,
  unit: Unit,
  is_earlier: Bool,
) {
  plan = Plan { ..plan_of(30), unit }
  begun = if is_earlier {
    samples.earlier_trial(plan, seed)
  } else {
    Trial(plan, seed, Clock.now())
  }

  for trial in play(begun) {
    present = model_range(trial.pairs.filter_map(it => it.counted_timings(0)), plan, one_second)
    expected = if agree(trial.interval(0), present) { none } else { present }
    expect agree(trial.wider_present_interval(0), expected)
  }
}

test "with a tick, each range is widened by that or by the step, whichever is more" (
  seed: u32,
  confidence: Confidence,
  unit: Unit,
  tick: Tick,
) {
  for trial in play(Trial(Plan { ..plan_of(30), confidence, unit, tick }, seed, Clock.now())) {
    // The tick may be far longer than the timings, which makes the high end vast.
    expect_modeled_ranges(trial, one_second, share: 1e-12)
    expect trial.wider_present_interval(0) is none
  }
}

fn covers(outer: Interval?, inner: Interval?) -> Bool {
  (some(a), some(b)) = (outer, inner) else return outer == inner
  a.low <= b.low and b.high <= a.high
}

test "a tick never narrows either range" (seed: u32, unit: Unit, tick: Tick) {
  for trial in play(Trial(Plan { ..plan_of(30), unit, tick }, seed, Clock.now())) {
    tickless = json.decode<Trial>(json.encode(trial).replace(`"tick"`, `"unknown"`))
    expect tickless.plan.tick is none and covers(trial.interval(0), tickless.interval(0))
    expect covers(trial.interval_without_exclusions(0), tickless.interval_without_exclusions(0))
  }
}

test "on a steady machine, no clock's tick hides the true change from the range" (
  seed: u32,
  unit: Unit,
  tick: Tick,
) {
  var trial = Trial(Plan { ..plan_of(30), unit, tick }, seed, Clock.now()), rng = random.new(seed)

  // These are the true times, in ticks. The clock counts only the whole ones.
  old_time = 2.0 + 100.0 * rng.float()
  new_time = old_time * (0.9 + 0.2 * rng.float())
  per_tick = if unit == :seconds { tick / 1000.0 } else { tick }
  while not trial.has_ended() {
    samples.record_each(edit trial, [[(old_time.floor() * per_tick, new_time.floor() * per_tick)]])
  }

  range = trial.interval(0) else panic("a trial with no exclusions ends with a range")
  expect range.low <= 100.0 * (new_time / old_time - 1.0) <= range.high
}
