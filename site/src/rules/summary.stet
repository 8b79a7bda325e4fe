// The mean and the spread of some numbers, which are taken in one at a time (Welford's method).

pub type Summary {
  pub readonly count: Int,
  pub readonly mean: F64,
  pub readonly squared_deviations: F64,
}

pub fn Summary.of(values: [F64]) -> Summary {
  claim result.count == values.size

  var summary = Summary { count: 0, mean: 0.0, squared_deviations: 0.0 }
  for value in values { summary.add(value) }
  summary
}

pub fn Summary.add(edit self, value: F64) {
  deviation = value - @mean
  @count += 1
  @mean += deviation / F64(@count)
  @squared_deviations += deviation * (value - @mean)
}

// The root mean square of the deviations.
pub fn Summary.spread(self) -> F64 { (@squared_deviations / F64(@count)).sqrt() }

test "a textbook sample" {
  summary = Summary.of([2.0, 4.0, 4.0, 4.0, 5.0, 5.0, 7.0, 9.0])
  expect summary.mean.is_near(5.0, 1e-12) and summary.spread().is_near(2.0, 1e-12)
}
