// All that's said of what a trial would show with its excluded pairs put back.
import ../rules/sequential
import ../rules/trial { Trial, Verdict }
import ./figures
import ./phrases

// For the record: each measure's range, if any pair could be put back, and how many couldn't be.
pub fn lines(trial: Trial) -> List<Text> {
  excluded = trial.pairs.count(it => not it.is_counted())
  var found = List<Text>()
  for at in 0..trial.plan.measures.size {
    missing = trial.count_not_put_back(at)
    if missing < excluded { found.push(describe_range(trial, at)) }
    if missing > 0 { found.push(describe_missing(trial, at, missing)) }
  }

  found
}

fn describe_range(trial: Trial, at: Size) -> Text {
  measure = trial.plan.measures[at]
  for_measure = phrases.naming("for", trial.plan, [at])
  opening = "With the excluded pairs put back,"
  range = trial.interval_without_exclusions(at)
    else return "{opening} there would be too few pairs{for_measure} to rule anything out."

  side = match range.finding(measure.threshold_percent()) {
    some(:real) => "all above"
    some(:negligible) => "all below"
    none => "on both sides of"
  }

  "{opening} the range{for_measure} would be {figures.range(range, measure)}, which is {side} the threshold."
}

fn describe_missing(trial: Trial, at: Size, count: Int) -> Text {
  for_measure = phrases.naming("for", trial.plan, [at])
  "{excluded_pairs(count)} couldn't be put back{for_measure}, since {if count == 1 { "it" } else { "each" }} has a timing that's missing or zero."
}

// For the verdict: whether it depends on the exclusions, and whether it may.
pub fn caveats(trial: Trial, verdict: Verdict) -> List<Text> {
  var found = List<Text>()
  if rests_on_exclusions(trial, verdict) {
    found.push("This verdict depends on the exclusions, so read their reasons in the record.")
  }

  if verdict != :unresolved and may_depend(trial) is some(caveat) { found.push(caveat) }
  found
}

fn rests_on_exclusions(trial: Trial, verdict: Verdict) -> Bool {
  // A question that was never answered leaves a trial unresolved, whatever its range.
  if trial.open_question() is not none { return false }
  match sequential.overall(trial.findings_without_exclusions()) {
    some(:real) => verdict != :real
    some(:negligible) => verdict != :negligible
    none => verdict != :unresolved
  }
}

fn may_depend(trial: Trial) -> Text? {
  lacking = List
    .filled_by(trial.plan.measures.size, at => Size(at))
    .filter(at => trial.count_not_put_back(at) > 0)
  if lacking.is_empty() { return none }
  count = trial.pairs.count(it => lacking.any(at => it.timings(at) is none))
  for_measures = phrases.naming("for", trial.plan, lacking)
  "This verdict may depend on {excluded_pairs(count)} that couldn't be put back{for_measures}."
}

fn excluded_pairs(count: Int) -> Text { count.with_noun("excluded pair", "excluded pairs") }
