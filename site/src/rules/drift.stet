// Notices when the machine's speed changes during a trial. It watches each pair's level, which is
// the two timings taken together, so a steady difference between the builds never looks like drift.
import json { Json }
import ./pair { Seconds }
import ./sequential
import ./summary { Summary }

// In standard errors. About one steady trial of 20 pairs in twenty gets a needless question.
const min_score = 4.0
const min_shift = 0.02
const min_steady_pairs = 3

// One slow pair at the start is a cold cache, but one at the end is more likely a hiccup.
pub table Cause | min_slow_pairs: Int | reason: Str {
  warm_up       | 1                   | "The machine was warming up"
  heat          | 2                   | "The machine was hot"
}

// The positions of the counted pairs on each side of a drift, and how much longer each build took
// in the slow ones, by their geometric means.
pub data Comparison { slow: List<Size>, steady: List<Size>, old_percent: F64, new_percent: F64 }

// This is saved with its answer, and an older release saved no `comparison`. That's why the slow
// pairs are here twice, and why `percent` stays. Only `drift_at` makes a new one.
pub data Drift {
  cause: Cause,
  // The span that an answer applies to, from the first slow pair to the last.
  from: Size,
  until: Size,
  // How much longer the slow pairs took, with both builds taken together. The page shows this only
  // for an old answer, which has no `comparison`.
  percent: F64,
  // A position in the plan's list.
  measure: Size = 0,
  // What the question said. It can't be worked out again later, since pairs may be excluded.
  comparison: Comparison? = none,
}

pub Drift is Json { omits_defaults = true }

// The position of the first pair after the machine's speed changed.
pub fn Drift.turning_point(self) -> Size {
  match @cause {
    :warm_up => @until
    :heat => @from
  }
}

// The drift of the first measure that has one. Each is given as a `pair.timeline`.
pub fn find(measures: [List<Seconds?>], since: Size) -> Drift? {
  claim if result is some(found) {
    found.measure < measures.size
      and clearest_cut(measures[found.measure], since) is some(cut)
      and identical(found, drift_at(cut, measures[found.measure], since, found.measure))
  }

  claim every at in 0..(result?.measure else measures.size) {
    clearest_cut(measures[at], since) is none
  }

  for measure, counted in measures {
    cut = clearest_cut(counted, since) else continue
    return drift_at(cut, counted, since, measure)
  }

  none
}

// The pairs before the position `at` are the slow ones for warm-up, and the steady ones for heat.
data Cut { at: Size, cause: Cause, shift: Shift }

// Tries each way to cut the pairs from `since` on into earlier and later.
fn clearest_cut(counted: [Seconds?], since: Size) -> Cut? {
  var clearest: Cut? = none, best_score = min_score
  for at in since + 1..counted.size {
    earlier = counted[since..at].filter_map(it => it)
    later = counted[at..].filter_map(it => it)
    if shift_between(earlier, later, :warm_up) is some(shift) and shift.score > best_score {
      clearest = Cut { at, cause: :warm_up, shift }
      best_score = shift.score
    }

    if shift_between(later, earlier, :heat) is some(shift) and shift.score > best_score {
      clearest = Cut { at, cause: :heat, shift }
      best_score = shift.score
    }
  }

  clearest
}

fn drift_at(cut: Cut, counted: [Seconds?], since: Size, measure: Size) -> Drift {
  var earlier = List<Size>(), later = List<Size>()
  for at in since..counted.size {
    if counted[at] is none { continue }
    if at < cut.at { earlier.push(at) } else { later.push(at) }
  }

  (slow, steady) = if cut.cause == :warm_up { (earlier, later) } else { (later, earlier) }
  Drift {
    cause: cut.cause,
    from: slow[0],
    until: slow[slow.size - 1] + 1,
    percent: cut.shift.percent,
    measure,
    comparison: compare(slow, steady, counted),
  }
}

fn compare(slow: [Size], steady: [Size], counted: [Seconds?]) -> Comparison {
  (slower, usual) = (mean_logs(slow, counted), mean_logs(steady, counted))
  Comparison {
    slow,
    steady,
    old_percent: sequential.percent_of_log(slower.0 - usual.0),
    new_percent: sequential.percent_of_log(slower.1 - usual.1),
  }
}

// The old build's, and then the new one's.
fn mean_logs(positions: [Size], counted: [Seconds?]) -> (F64, F64) {
  pairs = positions.filter_map(at => counted[at])
  (
    Summary.of(pairs.map(it => it.old_time.ln())).mean,
    Summary.of(pairs.map(it => it.new_time.ln())).mean,
  )
}

// How far the slow pairs' level is above the steady ones'. The `score` is in standard errors.
data Shift { percent: F64, score: F64 }

// This arithmetic is pinned to the last bit, along with `level` and `Summary`. A saved trial can
// score exactly `min_score`, so even a tidier formula could change its verdict. To change it, add a
// `Rule` and keep this for the trials that began under the others.
fn shift_between(slow: [Seconds], steady: [Seconds], cause: Cause) -> Shift? {
  if slow.size < cause.min_slow_pairs or steady.size < min_steady_pairs { return none }
  (slow_levels, steady_levels) = (Summary.of(slow.map(level)), Summary.of(steady.map(level)))
  shift = slow_levels.mean - steady_levels.mean
  if shift < min_shift { return none }

  // A few levels can agree by luck, so the ratios give a second opinion of the noise.
  level_deviations = slow_levels.squared_deviations + steady_levels.squared_deviations
  ratio_deviations = Summary.of(steady.map(it => it.log_ratio() / 2.0)).squared_deviations
  variance = max(
    level_deviations / F64(slow.size + steady.size - 2),
    ratio_deviations / F64(steady.size - 1),
  )
  standard_error = (variance / F64(slow.size) + variance / F64(steady.size)).sqrt()
  Shift { percent: sequential.percent_of_log(shift), score: shift / standard_error }
}

fn level(timings: Seconds) -> F64 { (timings.old_time * timings.new_time).ln() / 2.0 }
