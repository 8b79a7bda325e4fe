// A pair is one run of each build, made back to back. It's the only thing that can be excluded, so
// no run is ever dropped without its partner.
import json { Json }
import unicode
import ./plan { Unit, max_measures }

// How long one run took, in its trial's unit.
pub type Timing = F64 where 0.000001 <= it <= 1_000_000_000.0

// What a run of a failed pair gave. A zero is kept in the record, but can't be in any range, since
// no change is a percentage of it.
pub type TimingOrZero = F64 where it == 0.0 or 0.000001 <= it <= 1_000_000_000.0

pub type Reason = Text where not unicode.trim(it).is_empty(), "Give a reason."

pub table Build | word: Str | label: Str {
  old_build     | "old"     | "Old build"
  new_build     | "new"     | "New build"
}

pub table Order | first: Build | second: Build | label: Str {
  old_first     | :old_build   | :new_build    | "old, new"
  new_first     | :new_build   | :old_build    | "new, old"
}

// One measure of both runs.
pub data Timings { old_time: Timing, new_time: Timing }

// The same for a pair that was never finished, which may lack either timing.
pub data Reading { old_time: TimingOrZero?, new_time: TimingOrZero? }

pub fn Reading.both(self) -> Timings? {
  Timings { old_time: try Timing.of(try @old_time), new_time: try Timing.of(try @new_time) }
}

// Each list has an item for every measure, in the plan's order. `after_pair` is how many pairs had
// been run when this one was excluded.
pub type Outcome =
  | counted(List<Timings>)
  | excluded(timings: List<Timings>, reason: Reason, after_pair: Int)
  | failed(readings: List<Reading>, reason: Reason)

pub fn Outcome.measure_count(self) -> Int {
  match self {
    :counted(timings) | :excluded(timings, _, _) => timings.size
    :failed(readings, _) => readings.size
  }
}

pub data Pair is Json { order: Order, outcome: Outcome, recorded_at: Moment }

// What the statistics work on. They never see a trial's unit, so it can't sway them.
pub data Seconds { old_time: F64, new_time: F64 }

pub fn Timings.in_seconds(self, unit: Unit) -> Seconds {
  Seconds {
    old_time: unit.convert(@old_time, :seconds),
    new_time: unit.convert(@new_time, :seconds),
  }
}

// Logarithms make "twice as slow" and "twice as fast" the same distance from no change.
pub fn Seconds.log_ratio(self) -> F64 { (@new_time / @old_time).ln() }

pub fn Pair.is_counted(self) -> Bool { @outcome is :counted(_) }

pub fn Pair.counted_timings(self, measure: Int) -> Timings? {
  :counted(timings) = @outcome else return none
  timings.get(measure)
}

// Both timings of a measure, whether or not they count.
pub fn Pair.timings(self, measure: Int) -> Timings? {
  match @outcome {
    :counted(timings) | :excluded(timings, _, _) => timings.get(measure)
    :failed(readings, _) => readings.get(measure)?.both()
  }
}

pub fn counted(pairs: [Pair], measure: Int) -> List<Timings> {
  pairs.filter_map(it => it.counted_timings(measure))
}

// A measure's timings with each pair in its position, so one that doesn't count is none.
pub fn timeline(pairs: [Pair], measure: Int, unit: Unit) -> List<Seconds?> {
  pairs.map(it => it.counted_timings(measure)?.in_seconds(unit))
}

// One for each measure.
pub fn timelines(pairs: [Pair], measure_count: Size, unit: Unit) -> List<List<Seconds?>> {
  require measure_count <= max_measures

  List.filled_by(measure_count, measure => timeline(pairs, measure, unit))
}

// A measure's two timings from each pair that counts, in order, and nothing else. This calls none
// of the helpers above, so that a slip in one of them can't get into the claims too.
pub spec fn evidence(pairs: [Pair], measure: Int, unit: Unit) -> [Seconds] {
  pairs.filter_map(it => match it.outcome {
    :counted(timings) if timings.get(measure) is some(both) =>
      converted(both.old_time, both.new_time, unit)
    else => none
  })
}

// Likewise for each pair that has both of that measure's timings, whether or not it counts. Zero
// isn't a timing.
pub spec fn all_put_back(pairs: [Pair], measure: Int, unit: Unit) -> [Seconds] {
  pairs.filter_map(it => match it.outcome {
    :counted(timings) | :excluded(timings, _, _) if timings.get(measure) is some(both) =>
      converted(both.old_time, both.new_time, unit)
    :failed(readings, _) if readings.get(measure) is some(kept) =>
      converted(kept.old_time, kept.new_time, unit)
    else => none
  })
}

spec fn converted(old_time: F64?, new_time: F64?, unit: Unit) -> Seconds? {
  (some(old_run), some(new_run)) = (old_time, new_time) else return none
  if old_run == 0.0 or new_run == 0.0 { return none }
  Seconds { old_time: unit.convert(old_run, :seconds), new_time: unit.convert(new_run, :seconds) }
}

pub proof fn counted_is_the_evidence(pairs: [Pair], measure: Int, unit: Unit) {
  claim identical(
    counted(pairs, measure).map(it => it.in_seconds(unit)),
    evidence(pairs, measure, unit),
  )

  if pairs.size > 0 {
    counted_is_the_evidence(pairs[..pairs.size - 1], measure, unit)
  }
}

// A pair with one measure is saved as it always was, so that an older release can still read it.
pub type SavedOutcome =
  | counted(Timings)
  | excluded(timings: Timings, reason: Reason, after_pair: Int)
  | failed(old_time: TimingOrZero?, new_time: TimingOrZero?, reason: Reason)
  | all_counted(List<Timings>)
  | all_excluded(timings: List<Timings>, reason: Reason, after_pair: Int)
  | all_failed(readings: List<Reading>, reason: Reason)

pub Outcome is StandIn {
  fn stand_in(self) -> SavedOutcome {
    match self {
      :counted([only]) => :counted(only)
      :excluded([only], reason, after_pair) => :excluded(only, reason, after_pair)
      :failed([only], reason) => :failed(only.old_time, only.new_time, reason)
      :counted(timings) => :all_counted(timings)
      :excluded(timings, reason, after_pair) => :all_excluded(timings, reason, after_pair)
      :failed(readings, reason) => :all_failed(readings, reason)
    }
  }

  fn from_stand_in(take saved: SavedOutcome) -> Outcome? {
    match take saved {
      :counted(only) => :counted([only])
      :excluded(only, reason, after_pair) => :excluded([only], reason, after_pair)
      :failed(old_time, new_time, reason) => :failed([Reading { old_time, new_time }], reason)
      :all_counted(timings) => :counted(timings)
      :all_excluded(timings, reason, after_pair) => :excluded(timings, reason, after_pair)
      :all_failed(readings, reason) => :failed(readings, reason)
    }
  }
}

pub proof fn an_outcome_is_saved_whole(outcome: Outcome) {
  claim identical(Outcome.from_stand_in(outcome.stand_in()), some(outcome))
}
