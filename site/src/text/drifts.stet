// All that's said of a drift's timings, in its question and in the record.
import ../rules/drift { Drift }
import ../rules/plan { Plan }
import ../rules/trial { Answer }
import ./figures
import ./phrases

// The whole span that an answer applies to, even if some pairs in it are excluded already.
pub fn slow_pairs(found: Drift) -> Text { phrases.pairs_between(found.from, found.until) }

pub fn describe(found: Drift, plan: Plan) -> Text {
  sides = found.comparison else return describe_as_before(found, plan)
  opening = phrases.capitalized("{phrases.naming("for", plan, [found.measure])} in")
  "{opening} {phrases.pairs_at(sides.slow)}, compared with {phrases.pairs_at(sides.steady)}, the old build {figures.longer_or_quicker(sides.old_percent)} and the new build {figures.longer_or_quicker(sides.new_percent)}."
}

// An answer that an older release saved keeps the wording that it was given to.
fn describe_as_before(found: Drift, plan: Plan) -> Text {
  others = if found.cause == :warm_up { "later" } else { "earlier" }
  in_measure = phrases.naming("in", plan, [found.measure])
  "The runs in {slow_pairs(found)} took {found.percent.to_fixed(0)}% longer{in_measure} than the {others} ones."
}

pub fn answered(answer: Answer, plan: Plan) -> Text {
  suspect = if answer.drift.cause == :warm_up { "warm-up" } else { "heat" }
  they_were: Text = match answer.drift.comparison {
    some(sides) => "{phrases.pairs_at(sides.slow)} {phrases.was_or_were(sides.slow.size)}"
    none => "they were"
  }

  decision = if answer.is_excluded {
    "That was confirmed, so {they_were} excluded."
  } else {
    "That wasn't confirmed, so {they_were} kept."
  }

  "After pair {answer.after_pair}, the page asked about {suspect}. {describe(answer.drift, plan)} {decision}"
}

pub fn being_asked(asked: Drift, plan: Plan) -> Text {
  "{describe(asked, plan)} The page is asking why."
}

pub fn never_answered(asked: Drift, plan: Plan) -> Text {
  "{describe(asked, plan)} The page asked why, and got no answer."
}
