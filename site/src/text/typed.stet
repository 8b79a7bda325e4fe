// Reads what people type.
import ../rules/pair { Timing }
import ../rules/plan { Percent, Runs, Threshold, Unit }

pub fn threshold(text: Str) -> Threshold? {
  Threshold.of(try Percent.read(try number_before("%", text)))
}

pub fn runs(text: Str) -> Runs? { Runs.of(try text.trim().to_int()) }

// Returns the timing in `unit`, even if it was typed with the other one, as in "1.25 s".
pub fn timing(text: Str, unit: Unit) -> Timing? {
  given = Unit.all.first_where(it => text.trim().ends_with(it.symbol)) else unit
  number = try number_before(given.symbol, text)

  // Past 15 digits, each unit may round differently. So every trial starts from the same number of
  // milliseconds, which follows the reading in seconds if the two disagree.
  seconds = try "{number}e{given.power_of_ten}".to_float()
  var milliseconds = try "{number}e{given.power_of_ten + 3}".to_float()
  if Unit.milliseconds.convert(milliseconds, :seconds) != seconds {
    milliseconds = Unit.seconds.convert(seconds, :milliseconds)
  }

  Timing.of(Unit.milliseconds.convert(milliseconds, unit))
}

// Takes off the unit, if it's there, and turns a decimal comma into a point. "1,250" could mean two
// very different numbers, so it gives none.
fn number_before(unit: Str, text: Str) -> Text? {
  number = (text.trim().strip_suffix(unit) else text).trim()
  if number.cut(',') is (_, some(digits)) and digits.size == 3 { return none }
  number.replace(",", ".")
}
