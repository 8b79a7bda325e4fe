// The sequential test. An ordinary confidence interval is valid for one look, and is wrong far too
// often for someone who looks after every pair. This is a confidence sequence: the chance that it
// ever misses the true slowdown, over any number of looks, is at most the chosen risk.
//
// It's the scale-invariant t-test of Wang and Ramdas, "Anytime-valid t-tests and confidence
// sequences for Gaussian means with unknown variance" (2023), applied to each pair's log ratio.
import ./pair { Seconds }
import ./plan { Measure }
import ./summary { Summary }

pub const min_pairs = 4

// The paper's c². Any value is valid, and this one suits trials of five to fifty pairs.
const prior_precision = 0.25

// The slowdowns that the timings haven't ruled out, in percent.
pub data Interval { low: F64, high: F64 }

pub type Finding = real | negligible

// Returns none while the interval still touches the threshold.
pub fn Interval.finding(self, threshold: F64) -> Finding? {
  if @low > threshold { :real } else if @high < threshold { :negligible } else { none }
}

// Where each measure's interval lies against its own threshold. `pairs` has a list for each.
pub fn findings(
  pairs: [List<Seconds>],
  measures: [Measure],
  risk: F64,
  tick: F64?,
) -> List<Finding?> {
  List.filled_by(
    measures.size,
    at => interval(pairs[at], risk, tick)?.finding(measures[at].threshold_percent()),
  )
}

// What the measures' findings come to. One that's real is enough, but all have to be negligible.
pub fn overall(findings: [Finding?]) -> Finding? {
  if findings.has(:real) { return :real }
  if findings.all(it => it == :negligible) { :negligible } else { none }
}

pub fn percent_of_log(log_ratio: F64) -> F64 { 100.0 * log_ratio.expm1() }

pub fn log_of_percent(percent: F64) -> F64 { (percent / 100.0).log1p() }

// The best estimate of the slowdown in percent, from the geometric mean of the pairs' ratios.
pub fn estimate(pairs: [Seconds]) -> F64? {
  if pairs.is_empty() { return none }
  percent_of_log(log_ratios(pairs).mean)
}

// Returns none until there are enough pairs to rule anything out. The clock's `tick` is in seconds.
pub fn interval(pairs: [Seconds], risk: F64, tick: F64?) -> Interval? {
  claim if pairs.size < min_pairs { result is none }

  spreads = try margin_in_spreads(pairs.size, risk)
  ratios = log_ratios(pairs)
  margin = spreads * ratios.spread() + widening(pairs, ratios.spread(), tick)
  Interval { low: percent_of_log(ratios.mean - margin), high: percent_of_log(ratios.mean + margin) }
}

// How far the interval reaches on each side of the mean, as a multiple of the ratios' spread.
pub fn margin_in_spreads(pair_count: Int, risk: F64) -> F64? {
  if pair_count < min_pairs { return none }
  precision = F64(pair_count) + prior_precision
  root = (risk.powi(2) * prior_precision / precision).pow(1.0 / F64(pair_count))
  room = root * precision - prior_precision
  if room <= 0.0 { return none }
  (precision * (1.0 - root) / room).sqrt()
}

// Whether the step widens the interval of `pairs` by more than that of `others`. The same margin
// can differ in its last bits, which doesn't count.
pub fn is_widened_more(pairs: [Seconds], others: [Seconds]) -> Bool {
  margin = rounding_margin(pairs, log_ratios(pairs).spread())
  margin > rounding_margin(others, log_ratios(others).spread()) + 1e-12
}

fn log_ratios(pairs: [Seconds]) -> Summary { Summary.of(pairs.map(it => it.log_ratio())) }

// A known tick counts in full. Taking the noise off it, as for the step, still gives false
// verdicts.
fn widening(pairs: [Seconds], spread: F64, tick: F64?) -> F64 {
  claim if tick is none { identical(result, rounding_margin(pairs, spread)) }
  claim not result < rounding_margin(pairs, spread)
  claim if tick is some(seconds) { not result < seconds / shortest(pairs) }

  by_step = rounding_margin(pairs, spread)
  seconds = tick else return by_step
  max(by_step, seconds / shortest(pairs))
}

// A coarse clock can read 12 s on every run of both builds, which looks like perfect evidence and
// hides a slowdown of 8%. Noise averages rounding away, so the interval is widened only by as much
// of the timings' step as the noise doesn't cover. The step is the largest power of ten, up to one
// second, of which every timing is a whole multiple.
fn rounding_margin(pairs: [Seconds], spread: F64) -> F64 {
  var step = 1.0
  for pair in pairs {
    step = min(step, min(last_digit(pair.old_time), last_digit(pair.new_time)))
  }

  max(0.0, step / shortest(pairs) - 2.0 * spread)
}

fn shortest(pairs: [Seconds]) -> F64 {
  var least = F64.infinity()
  for pair in pairs { least = min(least, min(pair.old_time, pair.new_time)) }
  least
}

// What the last digit that isn't zero is worth, such as 0.01 for 12.25.
fn last_digit(timing: F64) -> F64 {
  (_, exponent) = timing.decimal_digits() else panic("a timing is finite")
  F64.from_decimal(1, exponent)
}
