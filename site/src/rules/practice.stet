// Simulated machines, for trying the interview without a benchmark.
import random
import ./pair { Build, Timing, Timings }
import ./plan { Measure, Plan, max_runs }
import ./trial { Trial }

// The numbers are percentages. `cold` is added to the first run and fades, and `hot` is added once
// the machine throttles.
pub table Scenario | title: Str     | slowdown: F64 | noise: F64 | cold: F64 | hot: F64 {
  cold_start       | "A cold start" | 5.0           | 1.5        | 30.0      | 0.0
  hot_laptop       | "A hot laptop" | 0.0           | 1.3        | 0.0       | 12.0
  close_call       | "A close call" | 2.2           | 2.0        | 0.0       | 0.0
}

const usual_time = 1240.0
const pairs_before_throttling = 4

pub fn Scenario.plan(self) -> Plan {
  Plan {
    title: "Practice: {@title}",
    measures: [Measure { threshold: 2.0 }],
    runs: 60,
    confidence: :ninety_five,
    unit: :milliseconds,
  }
}

// Every measure has the same true change and the same drift, and noise of its own.
pub fn Scenario.next_pair(self, trial: Trial) -> List<Timings> {
  List.filled_by(trial.plan.measures.size, measure => Timings {
    old_time: @time_run(trial, :old_build, measure),
    new_time: @time_run(trial, :new_build, measure),
  })
}

fn Scenario.time_run(self, trial: Trial, build: Build, measure: Int) -> Timing {
  runs_before = 2 * trial.pairs.size + if trial.next_order().first == build { 0 } else { 1 }

  // The seed is flipped, so that the noise has nothing in common with the trial's coin.
  var rng = random.stream(~trial.seed, measure * max_runs + runs_before)
  var time = longer(usual_time, @noise * rng.normal())
  time = longer(time, @cold * (-F64(runs_before)).exp())
  if is_throttling(trial) { time = longer(time, @hot) }
  if build == :new_build { time = longer(time, @slowdown) }
  if trial.plan.unit == :seconds { (time / 1000.0).round_to(4) } else { time.round_to(1) }
}

// The machine cools down once she has agreed that it's hot.
fn is_throttling(trial: Trial) -> Bool {
  has_cooled = trial.answers.any(it => it.drift.cause == :heat and it.is_excluded)
  trial.pairs.size >= pairs_before_throttling and not has_cooled
}

fn longer(time: F64, percent: F64) -> F64 { time * (1.0 + percent / 100.0) }
