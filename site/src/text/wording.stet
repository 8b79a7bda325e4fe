// Sentences about a trial, which the screen and the written report share.
import ../rules/balance
import ../rules/drift { Drift }
import ../rules/notebook { Entry }
import ../rules/plan { Plan }
import ../rules/sequential { Finding }
import ../rules/trial { Trial, Verdict }
import ./figures
import ./phrases

pub const method: List<Text> = [
  "Each pair gives one ratio of new time to old, so whatever slows both runs cancels out. Among the pairs that count, the order that has been used less goes next, and a coin breaks ties.",
  "The range is a confidence sequence for the mean log ratio, from a sequential t-test (Wang and Ramdas, 2023, with c² = 0.25). Unlike an ordinary confidence interval, it stays valid when it's read after every pair. It needs at least four pairs, and is widened if the timings have too few digits to show their noise. If the plan gives the clock's tick, each side is widened by at least that, as a share of the shortest timing.",
  "The slowdown is real once the whole range is above the threshold, and negligible once it's all below. If the runs end first, it's unresolved.",
  "The confidence assumes that the pairs' log ratios are independent and roughly normal, and that no pair was excluded for its result.",
]

const method_for_measures = "With several measures, each has its own range and threshold, and they split the risk equally. The slowdown is real once any range is all above its threshold, and negligible only when every range is all below its own at once."

pub fn method_for(plan: Plan) -> List<Text> {
  if plan.has_named_measures() { method + [method_for_measures] } else { method }
}

pub table headline(verdict: Verdict) -> Str {
  :real       => "The slowdown is real."
  :negligible => "Any slowdown is negligible."
  :unresolved => "The question is unresolved."
}

pub fn explain(entry: Entry, verdict: Verdict) -> List<Text> {
  var sentences = grounds(entry.trial, verdict)
  if verdict == :negligible and missed_stall(entry.trial) is some(caveat) { sentences.push(caveat) }
  if rests_on_exclusions(entry.trial, verdict) {
    sentences.push("This verdict depends on the exclusions, so read their reasons in the record.")
  }

  if verdict != :unresolved and not_put_back(entry.trial) is some(caveat) { sentences.push(caveat) }
  if entry.scenario is some(scenario) {
    where_in = if entry.trial.plan.has_named_measures() { " in every measure" } else { "" }
    sentences.push(
      "These timings were simulated, with a true change of {figures.change(scenario.slowdown)}{where_in}."
    )
  }

  sentences
}

// Where a trial stands that has no verdict yet.
pub fn so_far(entry: Entry) -> List<Text> {
  var sentences = overview(entry.trial)
  if entry.scenario is not none { sentences.push("These timings were simulated.") }
  sentences
}

// From this many pairs on, the chance of missing such a stall is under 5%.
const pairs_to_catch_a_stall = 29

fn missed_stall(trial: Trial) -> Text? {
  counted = trial.pairs.count(it => it.is_counted())
  if counted >= pairs_to_catch_a_stall { return none }
  chance = 100.0 * F64(0.9).pow(F64(counted))
  "If a stall hits one new run in ten, the chance that all {counted} counted pairs would miss it is {chance.to_fixed(0)}%."
}

fn not_put_back(trial: Trial) -> Text? {
  lacking = List
    .filled_by(trial.plan.measures.size, at => Size(at))
    .filter(at => trial.count_not_put_back(at) > 0)
  if lacking.is_empty() { return none }
  count = trial.pairs.count(it => lacking.any(at => it.timings(at) is none))
  for_measures = phrases.naming("for", trial.plan, lacking)
  "This verdict may depend on {count.with_noun("excluded pair", "excluded pairs")} that couldn't be put back{for_measures}."
}

fn rests_on_exclusions(trial: Trial, verdict: Verdict) -> Bool {
  // A question that was never answered leaves a trial unresolved, whatever its range.
  if trial.open_question() is not none { return false }
  match sequential.overall(trial.findings_without_exclusions()) {
    some(:real) => verdict != :real
    some(:negligible) => verdict != :negligible
    none => verdict != :unresolved
  }
}

fn overview(trial: Trial) -> List<Text> {
  if trial.plan.has_named_measures() { [weigh(trial)] } else { [measured(trial, 0), weigh(trial)] }
}

fn grounds(trial: Trial, verdict: Verdict) -> List<Text> {
  // The page and the report give every measure's figures, so the verdict repeats only the slow
  // ones.
  var findings = overview(trial)
  if trial.plan.has_named_measures() and verdict == :real {
    findings += measures_found(trial, :real).map(at => measured(trial, at))
  }

  if verdict != :unresolved { return findings }
  cause = match trial.stop_reason {
    some(reason) => "The trial was stopped early: “{reason}”."
    none => "The budget of {trial.plan.runs} runs ran out first."
  }

  ["{cause} That is not evidence that nothing changed."] + findings
}

fn measured(trial: Trial, measure: Int) -> Text {
  estimate = trial.estimate(measure) else return "No pair was counted."
  in_measure = phrases.naming("in", trial.plan, [measure])
  opening = "The new build measured {figures.slower_or_faster(estimate)}{in_measure}."
  (low, high) =
    figures.bounds(trial.interval(measure) else return opening, trial.plan.measures[measure])
  "{opening} With {trial.plan.confidence.label} confidence, the true change is between {low} and {high}."
}

// Says where the intervals stand against their thresholds.
pub fn weigh(trial: Trial) -> Text {
  // The measures count the same pairs, so they all have a range or none does.
  range = trial.interval(0) else return "There are too few counted pairs to rule anything out."
  if trial.plan.has_named_measures() { return weigh_measures(trial) }
  threshold = "the {figures.threshold(trial.plan.measures[0])} threshold"
  below = "All of that range is below {threshold}."
  across = "The range lies on both sides of {threshold}."
  match range.finding(trial.plan.measures[0].threshold_percent()) {
    some(_) if hindrance(trial) is some(why) =>
      "The range clears {threshold}, but can't decide while {why}."
    some(:real) => "All of that range is above {threshold}."
    some(:negligible) if range.low <= 0.0 <= range.high =>
      "{below} A smaller slowdown is still possible."
    some(:negligible) if trial.estimate(0) is some(change) and figures.rounds_to_zero(change) =>
      below
    some(:negligible) if range.high < 0.0 => "{below} The new build is faster."
    some(:negligible) => "{below} The new build is slower, but by too little to matter."
    none if range.low > 0.0 =>
      "{across} The new build is slower, but perhaps by too little to matter."
    none => across
  }
}

// What holds a verdict back, whatever the ranges.
fn hindrance(trial: Trial) -> Str? {
  if not balance.is_balanced(trial.pairs) {
    return "exclusions leave one build going first more often"
  }

  if trial.open_question() is not none { "the drift is unexplained" } else { none }
}

fn weigh_measures(trial: Trial) -> Text {
  var sentences = List<Text>()
  held = hindrance(trial).map(why => ", but that can't decide while {why}") else ""
  match sequential.overall(trial.findings()) {
    some(:real) =>
      sentences.push("{ranges_are(trial.plan, measures_found(trial, :real), "all above")}{held}.")
    some(:negligible) => {
      sentences.push("Every measure's range is all below its threshold{held}.")
      may_be_slower = measures_found(trial, :negligible)
        .any(at => trial.interval(at) is some(range) and range.high >= 0.0)
      if held == "" and may_be_slower { sentences.push("A smaller slowdown is still possible.") }
    }
    none => {}
  }

  open = measures_found(trial, none)
  if not open.is_empty() {
    sentences.push("{ranges_are(trial.plan, open, "still open, on both sides of")}.")
  }

  slower = open.filter(at => trial.interval(at) is some(range) and range.low > 0.0)
  if not slower.is_empty() {
    sentences.push(
      "The new build is slower in {phrases.names(trial.plan, slower)}, but perhaps by too little to matter."
    )
  }

  sentences.join(" ")
}

fn measures_found(trial: Trial, finding: Finding?) -> List<Size> {
  var found = List<Size>()
  for at, its_finding in trial.findings() {
    if its_finding == finding { found.push(at) }
  }

  found
}

fn ranges_are(plan: Plan, measures: [Size], side: Str) -> Text {
  if measures.size == 1 {
    return "The range for {phrases.names(plan, measures)} is {side} its threshold"
  }

  "The ranges for {phrases.names(plan, measures)} are {side} their thresholds"
}

pub fn slow_pairs(found: Drift) -> Text { phrases.pairs_between(found.from, found.until) }

pub fn describe_drift(found: Drift, plan: Plan) -> Text {
  if found.comparison is some(sides) {
    opening = phrases.capitalized("{phrases.naming("for", plan, [found.measure])} in")
    return "{opening} {phrases.pairs_at(sides.slow)}, compared with {phrases.pairs_at(sides.steady)}, the old build {figures.longer_or_quicker(sides.old_percent)} and the new build {figures.longer_or_quicker(sides.new_percent)}."
  }

  // An answer that an older release saved keeps the wording that it was given to.
  others = if found.cause == :warm_up { "later" } else { "earlier" }
  in_measure = phrases.naming("in", plan, [found.measure])
  "The runs in {slow_pairs(found)} took {found.percent.to_fixed(0)}% longer{in_measure} than the {others} ones."
}
