// Why a trial's timings can't be kept under a new plan.
import ../rules/keeping { Obstacle, key_of }
import ../rules/plan { Plan, max_runs }
import ../rules/trial { Trial }
import ./figures
import ./phrases

// This is empty if they can be.
pub fn reasons(trial: Trial, plan: Plan) -> List<Text> {
  // Another tab can decide the trial while the form is open.
  if not keeping.is_offered(trial) and trial.status() is :ended(verdict) {
    return ["Their trial has now been called {verdict.name}, which is final."]
  }

  keeping.obstacles(trial, plan).map(it => describe(it, trial, plan))
}

fn describe(obstacle: Obstacle, trial: Trial, plan: Plan) -> Text {
  (was, used) = (trial.plan, 2 * trial.pairs.size)
  fixed = "was fixed before the first timing, so it has to stay"
  match obstacle {
    :budget if used + 2 > max_runs =>
      "They use {used} runs, so even the largest budget has no room for another pair."
    :budget => "They use {used} runs, which leaves no room for another pair. That takes a budget of at least {used + 2}."
    :unit => "They're in {was.unit.name}, so the unit has to stay the same."
    :measures => describe_measures(was, plan)
    :threshold if was.measures is [only] => "The threshold {fixed} {figures.threshold(only)}."
    :threshold =>
      "The {phrases.thresholds(was)} were fixed before the first timing, so they have to stay."
    :confidence => "The confidence {fixed} {was.confidence.label}."
    :tick => "The clock tick {fixed} {figures.tick(was.tick) else "blank"}."
  }
}

fn describe_measures(was: Plan, plan: Plan) -> Text {
  lacked =
    plan.measures.filter(it => it.name is not none and not was.measures.map(key_of).has(key_of(it)))
  if not lacked.is_empty() {
    return "They have nothing for {phrases.listed(lacked.map(it => it.label()))}."
  }

  "Pairs are kept whole, so the measures have to stay {phrases.listed(was.measures.map(it => it.label()))}, in that order."
}
