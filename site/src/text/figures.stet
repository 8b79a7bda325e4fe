// How numbers are written.
import ../rules/plan { Measure, Plan, Tick }
import ../rules/sequential { Interval }

// A number with no more digits than it needs, such as 2 or 0.25.
pub fn plain(number: F64) -> Text {
  digits = number.without_exponent()
  digits.strip_suffix(".0") else digits
}

pub fn threshold(measure: Measure) -> Text { "{plain(measure.threshold_percent())}%" }

pub fn tick(length: Tick?) -> Text? { "{plain(try length)} ms" }

pub fn rounds_to_zero(percent: F64, places: Int = 2) -> Bool {
  percent.abs().to_fixed(places) == F64(0.0).to_fixed(places)
}

// A change with its sign, such as +4.25% or −0.30%, or else 0.00%.
pub fn change(percent: F64, places: Int = 2) -> Text {
  if percent > 10_000.0 { return "over +10,000%" }
  sign = if rounds_to_zero(percent, places: places) {
    ""
  } else if percent < 0.0 {
    "−"
  } else {
    "+"
  }

  "{sign}{percent.abs().to_fixed(places)}%"
}

// A change for an axis, such as +5% or 0%.
pub fn round_change(percent: F64) -> Text {
  sign = if percent < 0.0 { "−" } else if percent > 0.0 { "+" } else { "" }
  "{sign}{plain(percent.abs())}%"
}

pub fn slower_or_faster(percent: F64) -> Text {
  if rounds_to_zero(percent) { return "a change of {change(percent)}" }
  "{percent.abs().to_fixed(2)}% {if percent < 0.0 { "faster" } else { "slower" }}"
}

// A build's own change, to the nearest percent.
pub fn longer_or_quicker(percent: F64) -> Text {
  if rounds_to_zero(percent, places: 0) { return "changed by 0%" }
  size = percent.abs().to_fixed(0)
  if percent < 0.0 { "was {size}% quicker" } else { "took {size}% longer" }
}

pub fn bounds(interval: Interval, measure: Measure) -> (Text, Text) {
  (
    bound(interval.low, measure.threshold_percent()),
    bound(interval.high, measure.threshold_percent()),
  )
}

pub fn range(interval: Interval, measure: Measure) -> Text {
  (low, high) = bounds(interval, measure)
  "{low} to {high}"
}

// The confidence of each measure's range, such as 97.5% or about 98.33%.
pub fn level_per_range(plan: Plan) -> Text {
  level = 100.0 - 100.0 * plan.risk_per_range()
  "{if level.is_near(level.round_to(2), 1e-9) { "" } else { "about " }}{plain(level.round_to(2))}%"
}

// A trial stops as soon as a bound clears the threshold, so that may take extra digits to show.
fn bound(percent: F64, limit: F64) -> Text {
  var places = 2
  while places < 6 and percent.to_fixed(places) == limit.to_fixed(places) { places += 1 }
  change(percent, places: places)
}

expect change(-0.304) == "−0.30%" and change(F64.infinity()) == "over +10,000%"
expect change(each(-0.0049, -0.0, 0.0, 0.0049)) == "0.00%" and change(-0.0051) == "−0.01%"

expect slower_or_faster(-0.0049) == "a change of 0.00%"
  and slower_or_faster(0.0051) == "0.01% slower"

expect longer_or_quicker(each(-0.49, 0.0, 0.49)) == "changed by 0%"
expect longer_or_quicker(-0.51) == "was 1% quicker" and longer_or_quicker(0.51) == "took 1% longer"

expect bound(2.0012, 2.0) == "+2.001%" and bound(2.012, 2.0) == "+2.01%"
expect plain(2.0) == "2" and plain(0.25) == "0.25" and plain(1200.0) == "1200"
