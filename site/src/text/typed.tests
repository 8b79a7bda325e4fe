import ../rules/pair { Timings }

test "a threshold may have a percent sign or a decimal comma" {
  expect threshold(each("2.5", " 2.5 % ", "2,5")) == 2.5
}

test "a threshold has to be a slowdown" {
  expect threshold(each("", "0", "-2", "100.01", "two")) is none
}

test "a budget is a whole number within the limits" {
  expect runs(" 10") == 10 and runs("400") == 400
  expect runs(each("", "9", "401", "20.5")) is none
}

test "a tick is in milliseconds, within the limits" {
  expect tick(each("16", " 16 ms ", "16,0", "0.016 s")) == 16.0
  expect tick("0.001") == 0.001 and tick("0.9765625") == 0.9765625 and tick("10000") == 10_000.0
  expect tick(each("", "0", "0.0009", "10000.1", "-16", "fast", "NaN", "1,000")) is none
}

test "a timing is converted to the trial's unit" {
  expect timing(each("1001", " 1001ms ", "1.001 s", "1001,0"), :milliseconds) == 1001.0
  expect timing(each("1.001", "1001 ms"), :seconds) == 1.001
}

test "a timing has to be one number above zero" {
  expect timing(
    each("", "ms", "0", "-5", "NaN", "1,250", "1 250", "12 min", "9999999999"),
    :milliseconds,
  ) is none
  expect timing("9".repeat(each(310, 400)), :milliseconds) is none
}

test "0.28 s printed to 17 digits is still 0.28 s, in either unit" {
  text = each("0.28000000000000003 s", "280.00000000000003 ms")
  expect timing(text, :seconds) == 0.28
  expect timing(text, :milliseconds) == 280.0
}

test "a long timing that both units agree on is kept as it was typed" {
  expect timing("1200.0999999046326", :milliseconds) == 1200.0999999046326
}

test "a duration with any number of digits comes to the same seconds, however it's typed and kept" (
  whole: u16,
  fraction: List<u8>,
) {
  (milliseconds, digits) = (1 + Int(whole), fraction.map(it => "{it}").join(""))
  texts = [
    "{milliseconds}.{digits}0 ms",
    "{milliseconds / 1000}.{(milliseconds % 1000).zero_pad(3)}{digits} s",
  ]
  readings = Unit.all.flat_map(unit => texts.map(text => {
    kept = timing(text, unit) else panic("{text} is a timing")
    Timings { old_time: kept, new_time: kept }.in_seconds(unit).old_time
  }))

  for reading in readings { expect reading == readings[0] }
}

test "zero is told apart from what can't be read, in either unit" {
  expect is_zero(each("0", " 0.000 ", "-0", "0,0", "0 ms", "0s"))
  expect not is_zero(each("", "ms", ".", "10", "0 min", "0.0000001", "1e-400"))
}
