// Reads what people type.
import ../rules/plan { Percent, Runs, Threshold }

pub fn threshold(text: Str) -> Threshold? {
  Threshold.of(try Percent.read(try number_before("%", text)))
}

pub fn runs(text: Str) -> Runs? { Runs.of(try text.trim().to_int()) }

// Takes off the unit, if it's there, and turns a decimal comma into a point. "1,250" could mean two
// very different numbers, so it gives none.
fn number_before(unit: Str, text: Str) -> Text? {
  number = (text.trim().strip_suffix(unit) else text).trim()
  if number.cut(',') is (_, some(digits)) and digits.size == 3 { return none }
  number.replace(",", ".")
}
