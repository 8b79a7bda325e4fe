// What a plan is likely to settle, found by playing out many trials on a steady machine. It's only
// advice for choosing a budget, and has no part in a verdict.
import random
import ./plan { Plan }
import ./sequential { Interval }
import ./summary { Summary }

const rehearsal_count = 500

// `typical_runs` is the median length of a trial, however it ends.
pub data Odds { real: F64, negligible: F64, typical_runs: Int }

// Each rehearsal has its interval after every pair, as log ratios, for builds that don't differ. A
// true slowdown only shifts those, so the same rehearsals serve for any slowdown.
pub type Forecast { plan: Plan, rehearsals: List<List<Interval?>> }

// `noise` is the standard deviation of one run's time, in percent.
pub fn Forecast.new(plan: Plan, noise: F64) -> Forecast {
  margins = List.filled_by(
    plan.max_pairs(),
    at => sequential.margin_in_spreads(at + 1, plan.risk_per_range()),
  )
  pair_noise = F64(2.0).sqrt() * noise / 100.0
  Forecast {
    plan,
    rehearsals: List.filled_by(rehearsal_count, seed => rehearse(margins, pair_noise, seed)),
  }
}

fn rehearse(margins: [F64?], pair_noise: F64, seed: Int) -> List<Interval?> {
  var rng = random.new(seed), ratios = Summary.of([]), ranges = List<Interval?>()
  for spreads in margins {
    ratios.add(pair_noise * rng.normal())
    margin = spreads.map(it => it * ratios.spread())
    ranges.push(margin.map(it => Interval { low: ratios.mean - it, high: ratios.mean + it }))
  }

  ranges
}

// The chance of each verdict, in percent, if the new build is truly slower by `slowdown` percent.
pub fn Forecast.odds(self, slowdown: F64) -> Odds {
  gap = sequential.log_of_percent(@plan.measures[0].threshold_percent())
    - sequential.log_of_percent(slowdown)
  var real = 0, negligible = 0, lengths = List<Int>()
  for ranges in @rehearsals {
    last = ranges.find_where(range => range?.finding(gap) is not none) else (ranges.size - 1)
    lengths.push(2 * (last + 1))
    match ranges[last]?.finding(gap) {
      some(:real) => real += 1
      some(:negligible) => negligible += 1
      none => {}
    }
  }

  Odds {
    real: share(real),
    negligible: share(negligible),
    typical_runs: lengths.sorted()[lengths.size / 2],
  }
}

fn share(count: Int) -> F64 { 100.0 * F64(count) / F64(rehearsal_count) }
