test "a threshold may have a percent sign or a decimal comma" {
  expect threshold(each("2.5", " 2.5 % ", "2,5")) == 2.5
}

test "a threshold has to be a slowdown" {
  expect threshold(each("", "0", "-2", "100.01", "two")) is none
}

test "a budget is a whole number within the limits" {
  expect runs(" 10") == 10 and runs("400") == 400
  expect runs(each("", "9", "401", "20.5")) is none
}
