// The parts that sentences are made from: lists, pairs' numbers, measures' names and a plan's
// terms.
import ../rules/plan { Plan }
import ./draft { Field }
import ./figures

// Joins items as in "a, b and c".
pub fn listed(items: [Text]) -> Text {
  if items.size < 2 { return items.join("") }
  "{items[..items.size - 1].join(", ")} and {items[items.size - 1]}"
}

// Lets a sentence begin with a phrase, which has a small letter first, and perhaps a space.
pub fn capitalized(sentence: Str) -> Text {
  words = sentence.trim()
  "{words[..1].upper_ascii()}{words[1..]}"
}

// The pairs at the positions `from..until`. People count them from 1.
pub fn pairs_between(from: Int, until: Int) -> Text { pairs_in([(from + 1, until)]) }

// Just the pairs at these positions, which are in order.
pub fn pairs_at(positions: [Size]) -> Text {
  var spans = List<(Int, Int)>()
  for position in positions {
    if spans.last()?.1 == position {
      spans[spans.size - 1].1 += 1
    } else {
      spans.push((position + 1, position + 1))
    }
  }

  pairs_in(spans)
}

// Takes the first and last number of each span, and gives words such as "pairs 1 to 3, 5 and 6".
fn pairs_in(spans: [(Int, Int)]) -> Text {
  var numbers = List<Text>()
  for (first, last) in spans {
    match last - first {
      0 => numbers.push("{first}")
      1 => numbers += ["{first}", "{last}"]
      else => numbers.push("{first} to {last}")
    }
  }

  is_one = spans is [(first, last)] and first == last
  "{if is_one { "pair" } else { "pairs" }} {listed(numbers)}"
}

pub fn was_or_were(count: Int) -> Str {
  if count == 1 { "was" } else { "were" }
}

// Here and below, `measures` are positions in the plan's list.
pub fn names(plan: Plan, measures: [Size]) -> Text {
  listed(measures.map(at => plan.measures[at].label()))
}

// Says which measures a statement is about, as in " for Load and Paint". It's empty if the plan
// names none, so the same sentence serves for a single measure.
pub fn naming(preposition: Str, plan: Plan, measures: [Size]) -> Text {
  if plan.has_named_measures() { " {preposition} {names(plan, measures)}" } else { "" }
}

// Such as "Load in the old build", or just "the old build".
pub fn field_name(field: Field, plan: Plan) -> Text {
  build = "the {field.build.word} build"
  if plan.has_named_measures() { "{names(plan, [field.measure])} in {build}" } else { build }
}

pub fn thresholds(plan: Plan) -> Text {
  if plan.measures is [only] { return "a {figures.threshold(only)} threshold" }
  "thresholds of {listed(plan.measures.map(it => "{figures.threshold(it)} for {it.label()}"))}"
}

pub fn terms(plan: Plan) -> Text {
  opening = "{thresholds(plan)}, {plan.runs} runs"
  match figures.tick(plan.tick) {
    some(tick) => "{opening}, {plan.confidence.label} confidence and a clock tick of {tick}"
    none => "{opening} and {plan.confidence.label} confidence"
  }
}
