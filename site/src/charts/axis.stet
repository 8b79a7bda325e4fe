// Places values along one side of a chart. Places are percentages, so a chart fits any width
// without its text being scaled.

pub data Axis { low: F64, high: F64 }

pub data Tick { value: F64, label: Text }

// An axis that has all of `values`, with some room at each end.
pub fn covering(values: [F64]) -> Axis {
  (low, high) = (values.min() else 0.0, values.max() else 1.0)
  room = max((high - low) * 0.18, high.abs() * 0.001)
  Axis { low: low - room, high: high + room }
}

pub fn Axis.from_left(self, value: F64) -> F64 {
  // Far values are brought near, since a browser draws huge coordinates badly.
  (100.0 * (value - @low) / (@high - @low)).clamp(-100.0, 200.0).round_to(2)
}

pub fn Axis.from_top(self, value: F64) -> F64 { (100.0 - @from_left(value)).round_to(2) }

// A few round values, a step of 1, 2 or 5 times a power of ten apart.
pub fn Axis.ticks(self, label: fn(F64) -> Text, most_steps: F64 = 7.0) -> List<Tick> {
  least_step = (@high - @low) / most_steps
  exponent = least_step.log10().floor().to_int_clamped(-30, 30)
  digit = [1, 2, 5].first_where(it => F64.from_decimal(it, exponent) >= least_step) else 10
  step = F64.from_decimal(digit, exponent)
  var ticks = List<Tick>()
  for multiple in (@low / step).ceil().to_int_clamped()..=(@high / step).floor().to_int_clamped() {
    value = F64.from_decimal(multiple * digit, exponent)
    ticks.push(Tick { value, label: label(value) })
  }

  ticks
}

test "ticks are round, and inside the axis" {
  expect Axis { low: -3.0, high: 8.5 }.ticks(_ => "").map(it => it.value)
    == [-2.0, 0.0, 2.0, 4.0, 6.0, 8.0]
  expect Axis { low: 1.18, high: 1.36 }.ticks(_ => "").map(it => it.value) == [1.2, 1.25, 1.3, 1.35]
}

test "values that are all the same go in the middle" {
  expect covering([12.0, 12.0]).from_top(12.0) == 50.0
}
