// The whole record of a trial, which the screen and the written report both show.
import fields
import ../rules/notebook { Attempt, Entry, Kept, Sequel }
import ../rules/pair { Pair }
import ../rules/plan { Measure, Plan }
import ../rules/sequential
import ../rules/trial { Answer, Trial }
import ./draft { Draft }
import ./figures
import ./phrases
import ./wording

// What the counted pairs say of one measure. `side` is where its range lies against its threshold.
pub data Summary { name: Text, threshold: Text, change: Text, range: Text, side: Text }

pub fn summary(trial: Trial, at: Int) -> Summary {
  measure = trial.plan.measures[at]
  range = trial.interval(at)
  Summary {
    name: measure.label(),
    threshold: figures.threshold(measure),
    change: trial.estimate(at).map(it => figures.change(it)) else "–",
    range: range.map(it => figures.range(it, measure)) else "Wide open",
    side: match range.map(it => it.finding(measure.threshold_percent())) {
      some(some(:real)) => "Above its threshold"
      some(some(:negligible)) => "Below its threshold"
      some(none) => "Still open"
      none => "Too few pairs"
    },
  }
}

// One measure of one pair.
pub data Cells { measure: Text, old_time: Text, new_time: Text, change: Text }

pub data Row {
  number: Int,
  order: Text,
  measures: List<Cells>,
  recorded_at: Moment,
  standing: Text,
  is_counted: Bool,
}

pub Row is fields.Fields

pub fn rows(trial: Trial) -> List<Row> {
  List.filled_by(trial.pairs.size, at => row_for(trial, at + 1, trial.pairs[at]))
}

fn row_for(trial: Trial, number: Int, pair: Pair) -> Row {
  Row {
    number,
    order: pair.order.label,
    measures: List.filled_by(trial.plan.measures.size, at => cells_for(trial, pair, at)),
    recorded_at: pair.recorded_at,
    standing: match pair.outcome {
      :counted(_) => "Counted"
      :excluded(_, reason, after_pair) => "Excluded after pair {after_pair}: {reason}"
      :failed(_, reason) => "Excluded as failed: {reason}"
    },
    is_counted: pair.is_counted(),
  }
}

fn cells_for(trial: Trial, pair: Pair, at: Int) -> Cells {
  (old_time, new_time) = match pair.outcome {
    :counted(timings) | :excluded(timings, _, _) =>
      (cell(timings[at].old_time), cell(timings[at].new_time))
    :failed(readings, _) => (cell(readings[at].old_time), cell(readings[at].new_time))
  }

  change = pair.timings(at).map(it => figures.change(trial.change_in(it))) else "–"
  Cells { measure: trial.plan.measures[at].label(), old_time, new_time, change }
}

fn cell(timing: F64?) -> Text { figures.plain(timing else return "–") }

// What else a skeptical reader would want to know, since each of these can sway a verdict. `draft`
// is for the pair after the last one that was recorded.
pub fn disclosures(entry: Entry, sequel: Sequel, draft: Draft) -> List<Text> {
  var lines = entry.earlier.sorted_by(it => it.id).map(it => describe_earlier(it, sequel))
  lines += sequel.later.map(it => describe_attempt(it, "later"))
  if not lines.is_empty() {
    lines.push(
      "Each attempt is another chance of a fluke, and the confidence here covers this one alone."
    )
  }

  if entry.kept is some(kept) { lines.push(describe_kept(kept)) }
  lines += entry.trial.answers.map(it => describe_answer(it, entry.trial.plan))
  if entry.trial.has_ended() and entry.trial.open_question() is some(asked) {
    lines.push(
      "{wording.describe_drift(asked, entry.trial.plan)} The page asked why, and got no answer."
    )
  }

  if entry.trial.has_ended() and not draft.typed_fields(entry.trial.plan).is_empty() {
    lines.push(describe_unrecorded(draft, entry.trial.plan))
  }

  excluded = entry.trial.pairs.count(it => not it.is_counted())
  for at in 0..entry.trial.plan.measures.size {
    missing = entry.trial.count_not_put_back(at)
    if missing < excluded { lines.push(without_exclusions(entry.trial, at)) }
    if missing > 0 { lines.push(describe_missing(missing, entry.trial.plan, at)) }
  }

  // No trial under the earlier rule has a second measure.
  if entry.trial.wider_present_interval(0) is some(range) {
    lines.push(
      "This trial was judged by an earlier rule for coarse timings, and the present one gives {figures.range(range, entry.trial.plan.measures[0])}."
    )
  }

  if entry.trial.plan.has_named_measures() { lines.insert(0, describe_risk(entry.trial.plan)) }
  lines
}

fn describe_risk(plan: Plan) -> Text {
  var pairs_needed = sequential.min_pairs
  while sequential.margin_in_spreads(pairs_needed, plan.risk_per_range()) is none {
    pairs_needed += 1
  }

  "The {plan.confidence.label} confidence covers the {plan.measures.size} measures together. So the risk is split equally, and each range is worked out at {figures.level_per_range(plan)}, which takes at least {pairs_needed} counted pairs."
}

fn describe_earlier(listed: Attempt, sequel: Sequel) -> Text {
  line = describe_attempt(listed, "earlier")
  now = sequel.decided.first_where(it => it.id == listed.id) else return line
  "{line} It has since been called {now.verdict.name}, after {now.pair_count.with_noun("pair", "pairs")}."
}

fn describe_attempt(attempt: Attempt, when: Str) -> Text {
  outcome: Text = if attempt.is_unfinished {
    "had no verdict"
  } else {
    "ended as {attempt.verdict.name}"
  }

  ending = "It {outcome} after {attempt.pair_count.with_noun("pair", "pairs")}."
  "Trial {attempt.id} came {when}, with {phrases.terms(attempt.plan)}. {ending}"
}

fn describe_kept(kept: Kept) -> Text {
  pairs = phrases.capitalized(phrases.pairs_between(0, kept.pair_count))
  "{pairs} {phrases.was_or_were(kept.pair_count)} kept from trial {kept.from}. The budget was chosen afterward, but the rest of the terms were fixed before any timing."
}

fn describe_answer(answer: Answer, plan: Plan) -> Text {
  suspect = if answer.drift.cause == :warm_up { "warm-up" } else { "heat" }
  they_were: Text = match answer.drift.comparison {
    some(sides) => "{phrases.pairs_at(sides.slow)} {phrases.was_or_were(sides.slow.size)}"
    none => "they were"
  }

  decision = if answer.is_excluded {
    "That was confirmed, so {they_were} excluded."
  } else {
    "That wasn't confirmed, so {they_were} kept."
  }

  "After pair {answer.after_pair}, the page asked about {suspect}. {wording.describe_drift(answer.drift, plan)} {decision}"
}

// What a trial that's still going is waiting on. The screen shows these as its question or form.
pub fn pending(trial: Trial, draft: Draft) -> List<Text> {
  var lines = List<Text>()
  if trial.open_question() is some(asked) {
    lines.push("{wording.describe_drift(asked, trial.plan)} The page is asking why.")
  }

  if not draft.typed_fields(trial.plan).is_empty() {
    lines.push(
      "Pair {draft.position + 1} hasn't been recorded. What has been typed doesn't count yet: {quoted(draft, trial.plan)}."
    )
  }

  lines
}

fn describe_unrecorded(draft: Draft, plan: Plan) -> Text {
  "The trial ended before pair {draft.position + 1} was recorded. What had been typed doesn't count: {quoted(draft, plan)}."
}

fn quoted(draft: Draft, plan: Plan) -> Text {
  runs = draft.typed_fields(plan)
    .map(it => "“{draft.text_for(it).trim()}” for {phrases.field_name(it, plan)}")
  phrases.listed(runs)
}

fn describe_missing(count: Int, plan: Plan, at: Size) -> Text {
  for_measure = phrases.naming("for", plan, [at])
  "{count.with_noun("excluded pair", "excluded pairs")} couldn't be put back{for_measure}, since {if count == 1 { "it" } else { "each" }} has a timing that's missing or zero."
}

fn without_exclusions(trial: Trial, at: Int) -> Text {
  measure = trial.plan.measures[at]
  for_measure = phrases.naming("for", trial.plan, [at])
  opening = "With the excluded pairs put back,"
  range = trial.interval_without_exclusions(at)
    else return "{opening} there would be too few pairs{for_measure} to rule anything out."

  side = match range.finding(measure.threshold_percent()) {
    some(:real) => "all above"
    some(:negligible) => "all below"
    none => "on both sides of"
  }

  "{opening} the range{for_measure} would be {figures.range(range, measure)}, which is {side} the threshold."
}
