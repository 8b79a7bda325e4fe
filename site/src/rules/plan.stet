// What is decided before the first timing.
import json { Json }

// Five pairs are the fewest from which the test can decide at every confidence.
pub const min_runs = 10
pub const max_runs = 400

pub type Percent = Decimal(2)
pub type Threshold = Percent where 0.01 <= it <= 100.0, "Give a percentage from 0.01 to 100."
pub type Runs = Int where min_runs <= it <= max_runs, "Give a whole number from 10 to 400."

// How often a clock ticks, in milliseconds whatever the trial's unit.
pub type Tick = F64 where 0.001 <= it <= 10_000.0

// `risk` is the chance that the interval ever misses the true slowdown, over a whole trial.
pub table Confidence | label: Str | risk: F64 {
  ninety             | "90%"      | 0.10
  ninety_five        | "95%"      | 0.05
  ninety_nine        | "99%"      | 0.01
}

pub table Unit | symbol: Str | label: Str     | power_of_ten: Int {
  milliseconds | "ms"        | "Milliseconds" | -3
  seconds      | "s"         | "Seconds"      | 0
}

// This moves the decimal point, where multiplying by 1000 would leave stray digits.
pub fn Unit.convert(self, time: F64, target: Unit) -> F64 {
  (digits, exponent) = time.decimal_digits() else return time  // It isn't finite.
  F64.from_decimal(digits, exponent + @power_of_ten - target.power_of_ten)
}

pub data Plan is Json {
  title: Text,
  threshold: Threshold,  // The smallest slowdown that matters.
  runs: Runs,
  confidence: Confidence,
  unit: Unit,
  tick: Tick? = none,
}

// How many pairs the budget pays for. An odd run has no partner, so it's never asked for.
pub fn Plan.max_pairs(self) -> Int { @runs / 2 }

pub fn Plan.tick_seconds(self) -> F64? {
  claim (result is none) == (@tick is none)

  Unit.milliseconds.convert(try @tick, :seconds)
}

pub fn Plan.threshold_percent(self) -> F64 {
  // The claims about a verdict share this with the code, so its scale is pinned here.
  claim if @threshold == 2.5 { result == 2.5 }

  F64(@threshold.units) / 100.0
}
