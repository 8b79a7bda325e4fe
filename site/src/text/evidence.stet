// The whole record of a trial, which the screen and the written report both show.
import fields
import ../rules/notebook { Attempt, Entry, Sequel }
import ../rules/pair { Pair, Timing }
import ../rules/plan { Plan }
import ../rules/trial { Answer, Trial }
import ./draft { Draft }
import ./figures
import ./wording

pub data Row {
  number: Int,
  order: Text,
  old_time: Text,
  new_time: Text,
  change: Text,
  recorded_at: Moment,
  standing: Text,
  is_counted: Bool,
}

pub Row is fields.Fields

pub fn rows(trial: Trial) -> List<Row> {
  List.filled_by(trial.pairs.size, at => row_for(trial, at + 1, trial.pairs[at]))
}

fn row_for(trial: Trial, number: Int, pair: Pair) -> Row {
  (old_time, new_time, standing) = match pair.outcome {
    :counted(all) => (cell(all[0].old_time), cell(all[0].new_time), "Counted")
    :excluded(all, reason, after_pair) =>
      (cell(all[0].old_time), cell(all[0].new_time), "Excluded after pair {after_pair}: {reason}")
    :failed(all, reason) =>
      (cell(all[0].old_time), cell(all[0].new_time), "Excluded as failed: {reason}")
  }

  change = pair.timings(0).map(it => figures.change(trial.change_in(it))) else "–"
  Row {
    number,
    order: pair.order.label,
    old_time,
    new_time,
    change,
    recorded_at: pair.recorded_at,
    standing,
    is_counted: pair.is_counted(),
  }
}

fn cell(timing: Timing?) -> Text { figures.plain(timing else return "–") }

// What else a skeptical reader would want to know, since each of these can sway a verdict. `draft`
// is for the pair after the last one that was recorded.
pub fn disclosures(entry: Entry, sequel: Sequel, draft: Draft) -> List<Text> {
  var lines = entry.earlier.sorted_by(it => it.id).map(it => describe_earlier(it, sequel))
  lines += sequel.later.map(it => describe_attempt(it, "later"))
  if not lines.is_empty() {
    lines.push(
      "Each attempt is another chance of a fluke, and the confidence here covers this one alone."
    )
  }

  lines += entry.trial.answers.map(it => describe_answer(it, entry.trial.plan))
  if entry.trial.has_ended() and entry.trial.open_question() is some(asked) {
    lines.push(
      "{wording.describe_drift(asked, entry.trial.plan)} The page asked why, and got no answer."
    )
  }

  if entry.trial.has_ended() and not draft.typed_fields(entry.trial.plan).is_empty() {
    lines.push(describe_unrecorded(draft, entry.trial.plan))
  }

  if entry.trial.pairs.any(it => not it.is_counted() and it.timings(0) is not none) {
    lines.push(without_exclusions(entry.trial))
  }

  if entry.trial.wider_present_interval(0) is some(range) {
    (low, high) = figures.bounds(range, entry.trial.plan.measures[0])
    lines.push(
      "This trial was judged by an earlier rule for coarse timings, and the present one gives {low} to {high}."
    )
  }

  lines
}

fn describe_earlier(listed: Attempt, sequel: Sequel) -> Text {
  line = describe_attempt(listed, "earlier")
  now = sequel.decided.first_where(it => it.id == listed.id) else return line
  "{line} It has since been called {now.verdict.name}, after {now.pair_count.with_noun("pair", "pairs")}."
}

fn describe_attempt(attempt: Attempt, when: Str) -> Text {
  outcome: Text = if attempt.is_unfinished {
    "had no verdict"
  } else {
    "ended as {attempt.verdict.name}"
  }

  ending = "It {outcome} after {attempt.pair_count.with_noun("pair", "pairs")}."
  "Trial {attempt.id} came {when}, with {wording.terms(attempt.plan)}. {ending}"
}

fn describe_answer(answer: Answer, plan: Plan) -> Text {
  suspect = if answer.drift.cause == :warm_up { "warm-up" } else { "heat" }
  decision = if answer.is_excluded {
    "That was confirmed, so they were excluded."
  } else {
    "That wasn't confirmed, so they were kept."
  }

  "After pair {answer.after_pair}, the page asked about {suspect}. {wording.describe_drift(answer.drift, plan)} {decision}"
}

fn describe_unrecorded(draft: Draft, plan: Plan) -> Text {
  runs = draft.typed_fields(plan)
    .map(it => "“{draft.text_for(it).trim()}” for {wording.describe_field(it, plan)}")
  "The trial ended before pair {draft.position + 1} was recorded. What had been typed doesn't count: {wording.listed(runs)}."
}

fn without_exclusions(trial: Trial) -> Text {
  opening = "With the excluded pairs put back,"
  range = trial.interval_without_exclusions(0)
    else return "{opening} there would be too few pairs to rule anything out."

  (low, high) = figures.bounds(range, trial.plan.measures[0])
  side = match range.finding(trial.plan.measures[0].threshold_percent()) {
    some(:real) => "all above"
    some(:negligible) => "all below"
    none => "on both sides of"
  }

  "{opening} the range would be {low} to {high}, which is {side} the threshold."
}
