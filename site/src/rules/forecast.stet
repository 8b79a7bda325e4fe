// What a plan is likely to settle, found by playing out many trials on a steady machine. It's only
// advice for choosing a budget, and has no part in a verdict.
import random
import ./plan { Plan }
import ./sequential { Finding, Interval }
import ./summary { Summary }

const rehearsal_count = 500

// `typical_runs` is the median length of a trial, however it ends.
pub data Odds { real: F64, negligible: F64, typical_runs: Int }

// One trial of builds that don't differ. After every pair, it has the changed measure's interval as
// log ratios, and what the other measures come to. A true slowdown only shifts that interval, so
// the same rehearsals serve for any slowdown.
data Rehearsal { ranges: List<Interval?>, others: List<Finding?> }

pub type Forecast { plan: Plan, rehearsals: List<Rehearsal> }

// The true change goes in the first measure that has the smallest threshold.
pub fn changed_measure(plan: Plan) -> Size {
  plan.measures.find_where(measure => plan.measures.all(it => measure.threshold <= it.threshold))
    else panic("a plan has a measure")
}

// `noise` is the standard deviation of one run's time in each measure, in percent.
pub fn Forecast.new(plan: Plan, noise: F64) -> Forecast {
  margins = List.filled_by(
    plan.max_pairs(),
    at => sequential.margin_in_spreads(at + 1, plan.risk_per_range()),
  )
  pair_noise = F64(2.0).sqrt() * noise / 100.0
  Forecast {
    plan,
    rehearsals: List.filled_by(rehearsal_count, seed => rehearse(plan, margins, pair_noise, seed)),
  }
}

fn rehearse(plan: Plan, margins: [F64?], pair_noise: F64, seed: Int) -> Rehearsal {
  var rng = random.new(seed), unchanged = List<List<Finding?>>()
  ranges = draw_ranges(margins, pair_noise, edit rng)
  for at, measure in plan.measures {
    if at == changed_measure(plan) { continue }
    gap = sequential.log_of_percent(measure.threshold_percent())
    unchanged.push(draw_ranges(margins, pair_noise, edit rng).map(it => it?.finding(gap)))
  }

  others = List.filled_by(margins.size, at => sequential.overall(unchanged.map(it => it[at])))
  Rehearsal { ranges, others }
}

// What all the measures come to after the pair at `position`, if the changed one's threshold is
// `gap` above its true change.
fn Rehearsal.finding(self, position: Int, gap: F64) -> Finding? {
  sequential.overall([@ranges[position]?.finding(gap), @others[position]])
}

fn draw_ranges(margins: [F64?], pair_noise: F64, edit rng: random.Rng) -> List<Interval?> {
  var ratios = Summary.of([]), ranges = List<Interval?>()
  for spreads in margins {
    ratios.add(pair_noise * rng.normal())
    margin = spreads.map(it => it * ratios.spread())
    ranges.push(margin.map(it => Interval { low: ratios.mean - it, high: ratios.mean + it }))
  }

  ranges
}

// The chance of each verdict, in percent, if the new build is truly slower by `slowdown` percent.
pub fn Forecast.odds(self, slowdown: F64) -> Odds {
  threshold = @plan.measures[changed_measure(@plan)].threshold_percent()
  gap = sequential.log_of_percent(threshold) - sequential.log_of_percent(slowdown)
  var real = 0, negligible = 0, lengths = List<Int>()
  for rehearsal in @rehearsals {
    var last = 0
    while last < rehearsal.ranges.size - 1 and rehearsal.finding(last, gap) is none { last += 1 }
    lengths.push(2 * (last + 1))
    match rehearsal.finding(last, gap) {
      some(:real) => real += 1
      some(:negligible) => negligible += 1
      none => {}
    }
  }

  Odds {
    real: share(real),
    negligible: share(negligible),
    typical_runs: lengths.sorted()[lengths.size / 2],
  }
}

fn share(count: Int) -> F64 { 100.0 * F64(count) / F64(rehearsal_count) }
