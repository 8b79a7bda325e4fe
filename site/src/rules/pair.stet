// A pair is one run of each build, made back to back. It's the only thing that can be excluded, so
// no run is ever dropped without its partner.
import json { Json }
import unicode
import ./plan { Unit }

// How long one run took, in its trial's unit.
pub type Timing = F64 where 0.000001 <= it <= 1_000_000_000.0

pub type Reason = Text where not unicode.trim(it).is_empty(), "Give a reason."

pub table Build | word: Str | label: Str {
  old_build     | "old"     | "Old build"
  new_build     | "new"     | "New build"
}

pub table Order | first: Build | second: Build | label: Str {
  old_first     | :old_build   | :new_build    | "old, new"
  new_first     | :new_build   | :old_build    | "new, old"
}

pub data Timings { old_time: Timing, new_time: Timing }

// `after_pair` is how many pairs had been run when this one was excluded. A pair that has `failed`
// was never finished, so it may lack either timing.
pub type Outcome =
  | counted(Timings)
  | excluded(timings: Timings, reason: Reason, after_pair: Int)
  | failed(old_time: Timing?, new_time: Timing?, reason: Reason)

pub data Pair is Json { order: Order, outcome: Outcome, recorded_at: Moment }

// What the statistics work on. They never see a trial's unit, so it can't sway them.
pub data Seconds { old_time: F64, new_time: F64 }

pub fn Timings.in_seconds(self, unit: Unit) -> Seconds {
  Seconds {
    old_time: unit.convert(@old_time, :seconds),
    new_time: unit.convert(@new_time, :seconds),
  }
}

// Logarithms make "twice as slow" and "twice as fast" the same distance from no change.
pub fn Seconds.log_ratio(self) -> F64 { (@new_time / @old_time).ln() }

pub fn Pair.is_counted(self) -> Bool { @outcome is :counted(_) }

pub fn Pair.counted_timings(self) -> Timings? {
  :counted(timings) = @outcome else return none
  timings
}

// Both timings, whether or not they count.
pub fn Pair.timings(self) -> Timings? {
  match @outcome {
    :counted(timings) | :excluded(timings, _, _) => timings
    :failed(old_time, new_time, _) => Timings { old_time: try old_time, new_time: try new_time }
  }
}

pub fn counted(pairs: [Pair]) -> List<Timings> { pairs.filter_map(it => it.counted_timings()) }

// Each pair keeps its position, so one that doesn't count is none.
pub fn counted_seconds(pairs: [Pair], unit: Unit) -> List<Seconds?> {
  pairs.map(it => it.counted_timings()?.in_seconds(unit))
}

// Both timings of each pair that counts, in order, and nothing else. This calls none of the helpers
// above, so that a slip in one of them can't get into the claims too.
pub spec fn evidence(pairs: [Pair], unit: Unit) -> [Seconds] {
  pairs.filter_map(it => match it.outcome {
    :counted(both) => some(Seconds {
      old_time: unit.convert(both.old_time, :seconds),
      new_time: unit.convert(both.new_time, :seconds),
    })
    :excluded(_, _, _) | :failed(_, _, _) => none
  })
}

// Likewise for each pair that has both its timings, whether or not it counts.
pub spec fn all_put_back(pairs: [Pair], unit: Unit) -> [Seconds] {
  pairs.filter_map(it => match it.outcome {
    :counted(Timings { old_time, new_time })
      | :excluded(Timings { old_time, new_time }, _, _)
      | :failed(some(old_time), some(new_time), _) => some(Seconds {
        old_time: unit.convert(old_time, :seconds),
        new_time: unit.convert(new_time, :seconds),
      })
    :failed(_, _, _) => none
  })
}

pub proof fn counted_is_the_evidence(pairs: [Pair], unit: Unit) {
  claim identical(counted(pairs).map(it => it.in_seconds(unit)), evidence(pairs, unit))

  if pairs.size > 0 { counted_is_the_evidence(pairs[..pairs.size - 1], unit) }
}
