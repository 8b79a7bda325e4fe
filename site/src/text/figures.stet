// How numbers are written.
import ../rules/plan { Plan }

// A number with no more digits than it needs, such as 2 or 0.25.
pub fn plain(number: F64) -> Text {
  digits = number.without_exponent()
  digits.strip_suffix(".0") else digits
}

pub fn threshold(plan: Plan) -> Text { "{plain(plan.threshold_percent())}%" }

expect plain(2.0) == "2" and plain(0.25) == "0.25" and plain(1200.0) == "1200"
