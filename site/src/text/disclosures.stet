// The lines above a record's table of pairs, which the screen and the report share. Each tells a
// skeptical reader of something that can sway a verdict.
import ../rules/notebook { Attempt, Entry, Kept, Sequel }
import ../rules/plan { Plan }
import ../rules/sequential
import ../rules/trial { Trial }
import ./draft { Draft }
import ./drifts
import ./figures
import ./phrases
import ./put_back

// `draft` is for the pair after the last one that was recorded.
pub fn lines(entry: Entry, sequel: Sequel, draft: Draft) -> List<Text> {
  trial = entry.trial
  var found = List<Text>()
  if trial.plan.has_named_measures() { found.push(describe_risk(trial.plan)) }
  found += other_attempts(entry.earlier, sequel)
  if entry.kept is some(kept) { found.push(describe_kept(kept)) }
  found += trial.answers.map(it => drifts.answered(it, trial.plan))
  if trial.has_ended() { found += left_unfinished(trial, draft) }
  found += put_back.lines(trial)
  if describe_earlier_rule(trial) is some(line) { found.push(line) }
  found
}

fn describe_risk(plan: Plan) -> Text {
  var pairs_needed = sequential.min_pairs
  while sequential.margin_in_spreads(pairs_needed, plan.risk_per_range()) is none {
    pairs_needed += 1
  }

  "The {plan.confidence.label} confidence covers the {plan.measures.size} measures together. So the risk is split equally, and each range is worked out at {figures.level_per_range(plan)}, which takes at least {pairs_needed} counted pairs."
}

fn other_attempts(earlier: [Attempt], sequel: Sequel) -> List<Text> {
  var found = earlier.sorted_by(it => it.id).map(it => describe_earlier(it, sequel))
  found += sequel.later.map(it => describe_attempt(it, "later"))
  if not found.is_empty() {
    found.push(
      "Each attempt is another chance of a fluke, and the confidence here covers this one alone."
    )
  }

  found
}

fn describe_earlier(listed: Attempt, sequel: Sequel) -> Text {
  line = describe_attempt(listed, "earlier")
  now = sequel.decided.first_where(it => it.id == listed.id) else return line
  "{line} It has since been called {now.verdict.name}, after {now.pair_count.with_noun("pair", "pairs")}."
}

fn describe_attempt(attempt: Attempt, when: Str) -> Text {
  outcome: Text = if attempt.is_unfinished {
    "had no verdict"
  } else {
    "ended as {attempt.verdict.name}"
  }

  ending = "It {outcome} after {attempt.pair_count.with_noun("pair", "pairs")}."
  "Trial {attempt.id} came {when}, with {phrases.terms(attempt.plan)}. {ending}"
}

fn describe_kept(kept: Kept) -> Text {
  pairs = phrases.capitalized(phrases.pairs_between(0, kept.pair_count))
  "{pairs} {phrases.was_or_were(kept.pair_count)} kept from trial {kept.from}. The budget was chosen afterward, but the rest of the terms were fixed before any timing."
}

// What a trial was waiting on when it ended.
fn left_unfinished(trial: Trial, draft: Draft) -> List<Text> {
  var found = List<Text>()
  if trial.open_question() is some(asked) { found.push(drifts.never_answered(asked, trial.plan)) }
  if quote(draft, trial.plan) is some(typed) {
    found.push(
      "The trial ended before pair {draft.position + 1} was recorded. What had been typed doesn't count: {typed}."
    )
  }

  found
}

// What a trial that's still going is waiting on. Only its report needs these, since the screen has
// the question or the form itself.
pub fn pending(trial: Trial, draft: Draft) -> List<Text> {
  var found = List<Text>()
  if trial.open_question() is some(asked) { found.push(drifts.being_asked(asked, trial.plan)) }
  if quote(draft, trial.plan) is some(typed) {
    found.push(
      "Pair {draft.position + 1} hasn't been recorded. What has been typed doesn't count yet: {typed}."
    )
  }

  found
}

// Returns none if nothing has been typed.
fn quote(draft: Draft, plan: Plan) -> Text? {
  runs = draft.typed_fields(plan)
    .map(it => "“{draft.text_for(it).trim()}” for {phrases.field_name(it, plan)}")
  if runs.is_empty() { none } else { phrases.listed(runs) }
}

// No trial under the earlier rule has a second measure.
fn describe_earlier_rule(trial: Trial) -> Text? {
  range = figures.range(try trial.wider_present_interval(0), trial.plan.measures[0])
  "This trial was judged by an earlier rule for coarse timings, and the present one gives {range}."
}
