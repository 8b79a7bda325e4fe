// Sentences about a trial, which the screen and the written report share.
import ../rules/balance
import ../rules/drift { Drift }
import ../rules/notebook { Entry }
import ../rules/plan { Plan }
import ../rules/trial { Trial, Verdict }
import ./draft { Field }
import ./figures

pub const method: List<Text> = [
  "Each pair gives one ratio of new time to old, so whatever slows both runs cancels out. Among the pairs that count, the order that has been used less goes next, and a coin breaks ties.",
  "The range is a confidence sequence for the mean log ratio, from a sequential t-test (Wang and Ramdas, 2023, with c² = 0.25). Unlike an ordinary confidence interval, it stays valid when it's read after every pair. It needs at least four pairs, and is widened if the timings have too few digits to show their noise. If the plan gives the clock's tick, each side is widened by at least that, as a share of the shortest timing.",
  "The slowdown is real once the whole range is above the threshold, and negligible once it's all below. If the runs end first, it's unresolved.",
  "The confidence assumes that the pairs' log ratios are independent and roughly normal, and that no pair was excluded for its result.",
]

pub table headline(verdict: Verdict) -> Str {
  :real       => "The slowdown is real."
  :negligible => "Any slowdown is negligible."
  :unresolved => "The question is unresolved."
}

// Joins items as in "a, b and c".
pub fn listed(items: [Text]) -> Text {
  if items.size < 2 { return items.join("") }
  "{items[..items.size - 1].join(", ")} and {items[items.size - 1]}"
}

pub fn describe_field(field: Field, plan: Plan) -> Text {
  build = "the {field.build.word} build"
  plan.measures[field.measure].name.map(name => "{name} in {build}") else build
}

pub fn terms(plan: Plan) -> Text {
  opening = "a {figures.threshold(plan.measures[0])} threshold, {plan.runs} runs"
  match figures.tick(plan) {
    some(tick) => "{opening}, {plan.confidence.label} confidence and a clock tick of {tick}"
    none => "{opening} and {plan.confidence.label} confidence"
  }
}

pub fn explain(entry: Entry, verdict: Verdict) -> List<Text> {
  var sentences = grounds(entry.trial, verdict)
  if verdict == :negligible and missed_stall(entry.trial) is some(caveat) { sentences.push(caveat) }
  if rests_on_exclusions(entry.trial, verdict) {
    sentences.push("This verdict depends on the exclusions, so read their reasons in the record.")
  }

  if entry.scenario is some(scenario) {
    sentences.push(
      "These timings were simulated, with a true change of {figures.change(scenario.slowdown)}."
    )
  }

  sentences
}

// From this many pairs on, the chance of missing such a stall is under 5%.
const pairs_to_catch_a_stall = 29

fn missed_stall(trial: Trial) -> Text? {
  counted = trial.pairs.count(it => it.is_counted())
  if counted >= pairs_to_catch_a_stall { return none }
  chance = 100.0 * F64(0.9).pow(F64(counted))
  "If a stall hits one new run in ten, the chance that all {counted} counted pairs would miss it is {chance.to_fixed(0)}%."
}

fn rests_on_exclusions(trial: Trial, verdict: Verdict) -> Bool {
  // A question that was never answered leaves a trial unresolved, whatever its range.
  if trial.open_question() is not none { return false }
  match trial.interval_without_exclusions(0)?.finding(trial.plan.measures[0].threshold_percent()) {
    some(:real) => verdict != :real
    some(:negligible) => verdict != :negligible
    none => verdict != :unresolved
  }
}

fn grounds(trial: Trial, verdict: Verdict) -> List<Text> {
  if verdict != :unresolved { return [measure(trial), weigh(trial)] }
  cause = match trial.stop_reason {
    some(reason) => "The trial was stopped early: “{reason}”."
    none => "The budget of {trial.plan.runs} runs ran out first."
  }

  ["{cause} That is not evidence that nothing changed.", measure(trial), weigh(trial)]
}

fn measure(trial: Trial) -> Text {
  estimate = trial.estimate(0) else return "No pair was counted."
  measured = "The new build measured {figures.slower_or_faster(estimate)}."
  (low, high) = figures.bounds(trial.interval(0) else return measured, trial.plan.measures[0])
  "{measured} With {trial.plan.confidence.label} confidence, the true change is between {low} and {high}."
}

// Says where the interval stands against the threshold.
pub fn weigh(trial: Trial) -> Text {
  range = trial.interval(0) else return "There are too few counted pairs to rule anything out."
  threshold = "the {figures.threshold(trial.plan.measures[0])} threshold"
  below = "All of that range is below {threshold}."
  across = "The range lies on both sides of {threshold}."
  held = "The range clears {threshold}, but can't decide"
  match range.finding(trial.plan.measures[0].threshold_percent()) {
    some(_) if not balance.is_balanced(trial.pairs) =>
      "{held} while exclusions leave one build going first more often."
    some(_) if trial.open_question() is not none => "{held} while the drift is unexplained."
    some(:real) => "All of that range is above {threshold}."
    some(:negligible) if range.low <= 0.0 <= range.high =>
      "{below} A smaller slowdown is still possible."
    some(:negligible) if trial.estimate(0) is some(change) and figures.rounds_to_zero(change) =>
      below
    some(:negligible) if range.high < 0.0 => "{below} The new build is faster."
    some(:negligible) => "{below} The new build is slower, but by too little to matter."
    none if range.low > 0.0 =>
      "{across} The new build is slower, but perhaps by too little to matter."
    none => across
  }
}

pub fn slow_pairs(found: Drift) -> Text {
  (first, last) = (found.from + 1, found.until)
  match last - first {
    0 => "pair {first}"
    1 => "pairs {first} and {last}"
    else => "pairs {first} to {last}"
  }
}

pub fn describe_drift(found: Drift) -> Text {
  others = if found.cause == :warm_up { "later" } else { "earlier" }
  "The runs in {slow_pairs(found)} took {found.percent.to_fixed(0)}% longer than the {others} ones."
}
