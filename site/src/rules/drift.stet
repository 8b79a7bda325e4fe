// Notices when the machine's speed changes during a trial. It watches each pair's level, which is
// the two timings taken together, so a steady difference between the builds never looks like drift.
import json { Json }
import ./pair { Seconds }
import ./sequential
import ./summary { Summary }

// In standard errors. About one steady trial of 20 pairs in twenty gets a needless question.
const min_score = 4.0
const min_shift = 0.02
const min_steady_pairs = 3

// One slow pair at the start is a cold cache, but one at the end is more likely a hiccup.
pub table Cause | min_slow_pairs: Int | reason: Str {
  warm_up       | 1                   | "The machine was warming up"
  heat          | 2                   | "The machine was hot"
}

// The positions of the counted pairs on each side of a drift, and how much longer each build took
// in the slow ones, by their geometric means.
pub data Comparison { slow: List<Size>, steady: List<Size>, old_percent: F64, new_percent: F64 }

// The slow pairs are those at `from..until` that counted. In the measure at that position in the
// plan, they took `percent` longer than the rest, with both builds taken together. An answer saves
// its `comparison`, since pairs may be excluded later, but one from an older release has none.
pub data Drift {
  cause: Cause,
  from: Size,
  until: Size,
  percent: F64,
  measure: Size = 0,
  comparison: Comparison? = none,
}

pub Drift is Json { omits_defaults = true }

// The position of the first pair after the machine's speed changed.
pub fn Drift.turning_point(self) -> Size {
  match @cause {
    :warm_up => @until
    :heat => @from
  }
}

// The drift of the first measure that has one. Each lists every pair, as none if it doesn't count.
pub fn find(measures: [List<Seconds?>], since: Size) -> Drift? {
  claim if result is some(found) {
    found.measure < measures.size
      and clearest_change(measures[found.measure], since) is some(clearest)
      and identical(found, Drift { ..clearest, measure: found.measure })
  }

  claim every at in 0..(result?.measure else measures.size) {
    clearest_change(measures[at], since) is none
  }

  for measure, counted in measures {
    found = clearest_change(counted, since) else continue
    return Drift { ..found, measure }
  }

  none
}

// Tries each way to cut the pairs from `since` on into earlier and later, and returns the clearest
// change.
fn clearest_change(counted: [Seconds?], since: Size) -> Drift? {
  var clearest: Drift? = none, best_score = min_score
  for cut in since + 1..counted.size {
    earlier = counted[since..cut].filter_map(it => it)
    later = counted[cut..].filter_map(it => it)
    if compare(earlier, later, :warm_up) is some(gap) and gap.score > best_score {
      clearest = Drift { cause: :warm_up, from: since, until: cut, percent: gap.percent }
      best_score = gap.score
    }

    if compare(later, earlier, :heat) is some(gap) and gap.score > best_score {
      clearest = Drift { cause: :heat, from: cut, until: counted.size, percent: gap.percent }
      best_score = gap.score
    }
  }

  clearest.map(found => described(found, counted, since))
}

fn described(found: Drift, counted: [Seconds?], since: Size) -> Drift {
  var slow = List<Size>(), steady = List<Size>()
  for at in since..counted.size {
    if counted[at] is none { continue }
    if found.from <= at < found.until { slow.push(at) } else { steady.push(at) }
  }

  (slower, usual) = (mean_logs(slow, counted), mean_logs(steady, counted))

  // The question shouldn't begin or end its span with a pair that's excluded already.
  Drift {
    ..found,
    from: slow[0],
    until: slow[slow.size - 1] + 1,
    comparison: Comparison {
      slow,
      steady,
      old_percent: sequential.percent_of_log(slower.0 - usual.0),
      new_percent: sequential.percent_of_log(slower.1 - usual.1),
    },
  }
}

// The old build's, and then the new one's.
fn mean_logs(positions: [Size], counted: [Seconds?]) -> (F64, F64) {
  pairs = positions.filter_map(at => counted[at])
  (
    Summary.of(pairs.map(it => it.old_time.ln())).mean,
    Summary.of(pairs.map(it => it.new_time.ln())).mean,
  )
}

data Gap { percent: F64, score: F64 }

fn compare(slow: [Seconds], steady: [Seconds], cause: Cause) -> Gap? {
  if slow.size < cause.min_slow_pairs or steady.size < min_steady_pairs { return none }
  (slow_levels, steady_levels) = (Summary.of(slow.map(level)), Summary.of(steady.map(level)))
  shift = slow_levels.mean - steady_levels.mean
  if shift < min_shift { return none }

  // A few levels can agree by luck, so the ratios give a second opinion of the noise.
  level_deviations = slow_levels.squared_deviations + steady_levels.squared_deviations
  ratio_deviations = Summary.of(steady.map(it => it.log_ratio() / 2.0)).squared_deviations
  variance = max(
    level_deviations / F64(slow.size + steady.size - 2),
    ratio_deviations / F64(steady.size - 1),
  )
  standard_error = (variance / F64(slow.size) + variance / F64(steady.size)).sqrt()
  Gap { percent: sequential.percent_of_log(shift), score: shift / standard_error }
}

fn level(timings: Seconds) -> F64 { (timings.old_time * timings.new_time).ln() / 2.0 }
