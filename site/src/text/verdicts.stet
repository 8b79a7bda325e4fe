// What a trial's ranges come to, in its verdict and while it's running.
import ../rules/balance
import ../rules/notebook { Entry }
import ../rules/plan { Plan }
import ../rules/sequential { Finding }
import ../rules/trial { Trial, Verdict }
import ./figures
import ./phrases
import ./put_back

pub table headline(verdict: Verdict) -> Str {
  :real       => "The slowdown is real."
  :negligible => "Any slowdown is negligible."
  :unresolved => "The question is unresolved."
}

pub fn explain(entry: Entry, verdict: Verdict) -> List<Text> {
  var sentences = grounds(entry.trial, verdict)
  if verdict == :negligible and missed_stall(entry.trial) is some(caveat) { sentences.push(caveat) }
  sentences += put_back.caveats(entry.trial, verdict)
  if entry.scenario is some(scenario) {
    where_in = if entry.trial.plan.has_named_measures() { " in every measure" } else { "" }
    sentences.push(
      "These timings were simulated, with a true change of {figures.change(scenario.slowdown)}{where_in}."
    )
  }

  sentences
}

// Where a trial stands that has no verdict yet.
pub fn so_far(entry: Entry) -> List<Text> {
  var sentences = overview(entry.trial)
  if entry.scenario is not none { sentences.push("These timings were simulated.") }
  sentences
}

// From this many pairs on, the chance of missing such a stall is under 5%.
const pairs_to_catch_a_stall = 29

fn missed_stall(trial: Trial) -> Text? {
  counted = trial.pairs.count(it => it.is_counted())
  if counted >= pairs_to_catch_a_stall { return none }
  chance = 100.0 * F64(0.9).pow(F64(counted))
  "If a stall hits one new run in ten, the chance that all {counted} counted pairs would miss it is {chance.to_fixed(0)}%."
}

fn overview(trial: Trial) -> List<Text> {
  if trial.plan.has_named_measures() { [weigh(trial)] } else { [measured(trial, 0), weigh(trial)] }
}

fn grounds(trial: Trial, verdict: Verdict) -> List<Text> {
  // The page and the report give every measure's figures, so the verdict repeats only the slow
  // ones.
  var findings = overview(trial)
  if trial.plan.has_named_measures() and verdict == :real {
    findings += measures_found(trial, :real).map(at => measured(trial, at))
  }

  if verdict != :unresolved { return findings }
  cause = match trial.stop_reason {
    some(reason) => "The trial was stopped early: “{reason}”."
    none => "The budget of {trial.plan.runs} runs ran out first."
  }

  ["{cause} That is not evidence that nothing changed."] + findings
}

fn measured(trial: Trial, measure: Int) -> Text {
  estimate = trial.estimate(measure) else return "No pair was counted."
  in_measure = phrases.naming("in", trial.plan, [measure])
  opening = "The new build measured {figures.slower_or_faster(estimate)}{in_measure}."
  (low, high) =
    figures.bounds(trial.interval(measure) else return opening, trial.plan.measures[measure])
  "{opening} With {trial.plan.confidence.label} confidence, the true change is between {low} and {high}."
}

// Says where the intervals stand against their thresholds.
pub fn weigh(trial: Trial) -> Text {
  // The measures count the same pairs, so they all have a range or none does.
  range = trial.interval(0) else return "There are too few counted pairs to rule anything out."
  if trial.plan.has_named_measures() { return weigh_measures(trial) }
  threshold = "the {figures.threshold(trial.plan.measures[0])} threshold"
  below = "All of that range is below {threshold}."
  across = "The range lies on both sides of {threshold}."
  match range.finding(trial.plan.measures[0].threshold_percent()) {
    some(_) if hindrance(trial) is some(why) =>
      "The range clears {threshold}, but can't decide while {why}."
    some(:real) => "All of that range is above {threshold}."
    some(:negligible) if range.low <= 0.0 <= range.high =>
      "{below} A smaller slowdown is still possible."
    some(:negligible) if trial.estimate(0) is some(change) and figures.rounds_to_zero(change) =>
      below
    some(:negligible) if range.high < 0.0 => "{below} The new build is faster."
    some(:negligible) => "{below} The new build is slower, but by too little to matter."
    none if range.low > 0.0 =>
      "{across} The new build is slower, but perhaps by too little to matter."
    none => across
  }
}

// What holds a verdict back, whatever the ranges.
fn hindrance(trial: Trial) -> Str? {
  if not balance.is_balanced(trial.pairs) {
    return "exclusions leave one build going first more often"
  }

  if trial.open_question() is not none { "the drift is unexplained" } else { none }
}

fn weigh_measures(trial: Trial) -> Text {
  var sentences = List<Text>()
  held = hindrance(trial).map(why => ", but that can't decide while {why}") else ""
  match sequential.overall(trial.findings()) {
    some(:real) =>
      sentences.push("{ranges_are(trial.plan, measures_found(trial, :real), "all above")}{held}.")
    some(:negligible) => {
      sentences.push("Every measure's range is all below its threshold{held}.")
      may_be_slower = measures_found(trial, :negligible)
        .any(at => trial.interval(at) is some(range) and range.high >= 0.0)
      if held == "" and may_be_slower { sentences.push("A smaller slowdown is still possible.") }
    }
    none => {}
  }

  open = measures_found(trial, none)
  if not open.is_empty() {
    sentences.push("{ranges_are(trial.plan, open, "still open, on both sides of")}.")
  }

  slower = open.filter(at => trial.interval(at) is some(range) and range.low > 0.0)
  if not slower.is_empty() {
    sentences.push(
      "The new build is slower in {phrases.names(trial.plan, slower)}, but perhaps by too little to matter."
    )
  }

  sentences.join(" ")
}

fn measures_found(trial: Trial, finding: Finding?) -> List<Size> {
  var found = List<Size>()
  for at, its_finding in trial.findings() {
    if its_finding == finding { found.push(at) }
  }

  found
}

fn ranges_are(plan: Plan, measures: [Size], side: Str) -> Text {
  if measures.size == 1 {
    return "The range for {phrases.names(plan, measures)} is {side} its threshold"
  }

  "The ranges for {phrases.names(plan, measures)} are {side} their thresholds"
}
