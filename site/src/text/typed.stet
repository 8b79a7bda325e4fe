// Reads what people type.
import unicode
import ../rules/pair { Timing, TimingOrZero }
import ../rules/plan { Name, Percent, Runs, Threshold, Tick, Unit }

// Returns none if there's nothing to see, as with a zero-width space.
pub fn words(text: Str) -> Text? {
  if unicode.trim_where(text, is_unseen).is_empty() { return none }
  Text(unicode.trim(text))
}

fn is_unseen(char: Char) -> Bool {
  char.is_space() or not unicode.is_printable(char) or unicode.is_default_ignorable(char)
}

pub fn name(text: Str) -> Name? { Name.of(try words(text)) }

pub fn threshold(text: Str) -> Threshold? {
  Threshold.of(try Percent.read(try number_before("%", text)))
}

pub fn runs(text: Str) -> Runs? { Runs.of(try text.trim().to_int()) }

pub fn tick(text: Str) -> Tick? { Tick.of(try timing(text, :milliseconds)) }

// Returns the timing in `unit`, even if it was typed with the other one, as in "1.25 s".
pub fn timing(text: Str, unit: Unit) -> Timing? {
  given = unit_in(text) else unit
  number = try number_before(given.symbol, text)

  // Past 15 digits, each unit may round differently. So every trial starts from the same number of
  // milliseconds, which follows the reading in seconds if the two disagree.
  seconds = try "{number}e{given.power_of_ten}".to_float()
  var milliseconds = try "{number}e{given.power_of_ten + 3}".to_float()
  if Unit.milliseconds.convert(milliseconds, :seconds) != seconds {
    milliseconds = Unit.seconds.convert(seconds, :milliseconds)
  }

  Timing.of(Unit.milliseconds.convert(milliseconds, unit))
}

pub fn timing_or_zero(text: Str, unit: Unit) -> TimingOrZero? {
  if is_zero(text) { 0.0 } else { try timing(text, unit) }
}

// A number that's only too small to be read doesn't pass for zero.
pub fn is_zero(text: Str) -> Bool {
  number = number_before(unit_in(text)?.symbol else "", text) else return false
  number.to_float() == 0.0 and not number.bytes.any(it => it is '1'..='9')
}

fn unit_in(text: Str) -> Unit? { Unit.all.first_where(it => text.trim().ends_with(it.symbol)) }

// Takes off the unit, if it's there, and turns a decimal comma into a point. "1,250" could mean two
// very different numbers, so it gives none.
fn number_before(unit: Str, text: Str) -> Text? {
  number = (text.trim().strip_suffix(unit) else text).trim()
  if number.cut(',') is (_, some(digits)) and digits.size == 3 { return none }
  number.replace(",", ".")
}
