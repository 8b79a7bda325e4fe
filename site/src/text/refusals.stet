// Why a trial's timings can't be kept under a new plan.
import ../rules/keeping { Obstacle, key_of }
import ../rules/notebook { Taker }
import ../rules/plan { Plan, max_runs }
import ../rules/trial { Trial }
import ./figures
import ./phrases

// The trial whose timings she has asked to keep, and any other that has already taken them.
pub data Source { trial: Trial, taker: Taker? }

// The form follows the text with a link to the trial that `see_trial` names.
pub data Refusal { text: Text, see_trial: Int? = none }

// No plan can free timings that are taken, so that's said alone, and even if there's no `plan`
// since the form has a mistake in it. The other reasons wait for a plan.
pub fn reasons(source: Source, plan: Plan?) -> List<Refusal> {
  if source.taker is some(taker) { return [already_taken(taker)] }
  (trial, wanted) = (source.trial, plan else return [])

  // Another tab can decide the trial while the form is open.
  if not keeping.is_offered(trial) and trial.status() is :ended(verdict) {
    return [Refusal { text: "Their trial has now been called {verdict.name}, which is final." }]
  }

  keeping.obstacles(trial, wanted).map(it => Refusal { text: describe(it, trial, wanted) })
}

fn already_taken(taker: Taker) -> Refusal {
  text = "Trial {taker.id} has already taken them, and timings can be kept only once."
  if taker.is_deleted {
    return Refusal { text: "{text} That trial has since been deleted." }
  }

  Refusal { text, see_trial: taker.id }
}

fn describe(obstacle: Obstacle, trial: Trial, plan: Plan) -> Text {
  (was, used) = (trial.plan, 2 * trial.pairs.size)
  fixed = "was fixed before the first timing, so it has to stay"
  match obstacle {
    :budget if used + 2 > max_runs =>
      "They use {used} runs, so even the largest budget has no room for another pair."
    :budget => "They use {used} runs, which leaves no room for another pair. That takes a budget of at least {used + 2}."
    :unit => "They're in {was.unit.name}, so the unit has to stay the same."
    :measures => describe_measures(was, plan)
    :threshold if was.measures is [only] => "The threshold {fixed} {figures.threshold(only)}."
    :threshold =>
      "The {phrases.thresholds(was)} were fixed before the first timing, so they have to stay."
    :confidence => "The confidence {fixed} {was.confidence.label}."
    :tick => "The clock tick {fixed} {figures.tick(was.tick) else "blank"}."
  }
}

fn describe_measures(was: Plan, plan: Plan) -> Text {
  lacked =
    plan.measures.filter(it => it.name is not none and not was.measures.map(key_of).has(key_of(it)))
  if not lacked.is_empty() {
    return "They have nothing for {phrases.listed(lacked.map(it => it.label()))}."
  }

  "Pairs are kept whole, so the measures have to stay {phrases.listed(was.measures.map(it => it.label()))}, in that order."
}
