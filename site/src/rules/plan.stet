// What is decided before the first timing.
import json { Json }
import unicode

// Five pairs are the fewest from which the test can decide one measure at every confidence.
pub const min_runs = 10
pub const max_runs = 400
pub const max_measures = 6
pub const max_name_length = 40

pub type Percent = Decimal(2)
pub type Threshold = Percent where 0.01 <= it <= 100.0, "Give a percentage from 0.01 to 100."
pub type Runs = Int where min_runs <= it <= max_runs, "Give a whole number from 10 to 400."

// How often a clock ticks, in milliseconds whatever the trial's unit.
pub type Tick = F64 where 0.001 <= it <= 10_000.0

pub type Name = Text where 1 <= it.char_count() <= max_name_length and unicode.trim(it) == it

// One of the timings that each run gives. `threshold` is the smallest slowdown in it that matters.
pub data Measure { name: Name? = none, threshold: Threshold }

// A plan has one measure with no name, or else several with different names.
pub type Measures = List<Measure> where 1 <= it.size <= max_measures and are_well_named(it)

fn are_well_named(measures: [Measure]) -> Bool {
  if measures is [only] { return only.name is none }
  Set.of(measures.filter_map(it => unicode.name_key(try it.name))).size == measures.size
}

// `risk` is the chance that any interval ever misses its true slowdown, over a whole trial.
pub table Confidence | label: Str | risk: F64 {
  ninety             | "90%"      | 0.10
  ninety_five        | "95%"      | 0.05
  ninety_nine        | "99%"      | 0.01
}

pub table Unit | symbol: Str | label: Str     | power_of_ten: Int {
  milliseconds | "ms"        | "Milliseconds" | -3
  seconds      | "s"         | "Seconds"      | 0
}

// This moves the decimal point, where multiplying by 1000 would leave stray digits.
pub fn Unit.convert(self, time: F64, target: Unit) -> F64 {
  (digits, exponent) = time.decimal_digits() else return time  // It isn't finite.
  F64.from_decimal(digits, exponent + @power_of_ten - target.power_of_ten)
}

pub data Plan {
  title: Text,
  measures: Measures,
  runs: Runs,
  confidence: Confidence,
  unit: Unit,
  tick: Tick? = none,
}

// How many pairs the budget pays for. An odd run has no partner, so it's never asked for.
pub fn Plan.max_pairs(self) -> Int { @runs / 2 }

pub fn Plan.tick_seconds(self) -> F64? {
  claim (result is none) == (@tick is none)

  Unit.milliseconds.convert(try @tick, :seconds)
}

pub fn Plan.has_named_measures(self) -> Bool { @measures.size > 1 }

// The confidence covers all the measures together, so they split its risk equally.
pub fn Plan.risk_per_range(self) -> F64 {
  // The claims about a range share this with the code, so it's pinned here.
  claim if @measures.size == 1 { result == @confidence.risk }
  claim if @measures.size == 2 and @confidence == :ninety_five { result == 0.025 }

  @confidence.risk / F64(@measures.size)
}

// This is empty if the plan names no measures.
pub fn Measure.label(self) -> Text { @name.map(it => Text(it)) else "" }

pub fn Measure.threshold_percent(self) -> F64 {
  // The claims about a verdict share this with the code, so its scale is pinned here.
  claim if @threshold == 2.5 { result == 2.5 }

  F64(@threshold.units) / 100.0
}

// A plan that names no measures is saved as it always was. One that does has no `threshold`, so an
// older release refuses it, where it would otherwise judge the trial by one measure and drop the
// rest.
pub data SavedPlan is Json {
  title: Text,
  threshold: Threshold?,
  runs: Runs,
  confidence: Confidence,
  unit: Unit,
  tick: Tick? = none,
  measures: List<Measure>? = none,
}

pub Plan is StandIn {
  fn stand_in(self) -> SavedPlan {
    SavedPlan {
      title: @title,
      threshold: if @has_named_measures() { none } else { @measures[0].threshold },
      runs: @runs,
      confidence: @confidence,
      unit: @unit,
      tick: @tick,
      measures: if @has_named_measures() { @measures } else { none },
    }
  }

  fn from_stand_in(take saved: SavedPlan) -> Plan? {
    SavedPlan { title, threshold, runs, confidence, unit, tick, measures } = take saved
    given: List<Measure> = match (threshold, measures) {
      (some(only), none) => [Measure { threshold: only }]
      (none, some(named)) => named
      else => return none
    }

    Plan { title, measures: try Measures.of(given), runs, confidence, unit, tick }
  }
}

pub proof fn a_plan_is_saved_whole(plan: Plan) {
  claim identical(Plan.from_stand_in(plan.stand_in()), some(plan))
  claim (plan.stand_in().threshold is none) == (plan.measures.size > 1)
}
