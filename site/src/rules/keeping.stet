// When a trial's timings can be kept under a new plan. The range stays valid however long a trial
// runs, so a budget can be chosen after seeing the timings. Nothing else that judges them can be.
import unicode
import ./plan { Measure, Plan }
import ./trial { Trial }

// What's wrong with the new plan.
pub type Obstacle = budget | unit | measures | threshold | confidence | tick

// A verdict of real or negligible is final, so there's no going on from one.
pub fn is_offered(trial: Trial) -> Bool {
  not trial.pairs.is_empty() and trial.status() is not :ended(:real | :negligible)
}

pub fn obstacles(trial: Trial, plan: Plan) -> List<Obstacle> {
  claim result.is_empty() == (has_room(trial, plan) and judges_alike(trial.plan, plan))

  var found = List<Obstacle>()
  if plan.max_pairs() <= trial.pairs.size { found.push(:budget) }
  if plan.unit != trial.plan.unit { found.push(:unit) }
  if plan.measures.map(key_of) != trial.plan.measures.map(key_of) {
    found.push(:measures)
  } else if plan.measures.map(it => it.threshold) != trial.plan.measures.map(it => it.threshold) {
    found.push(:threshold)
  }

  if plan.confidence != trial.plan.confidence { found.push(:confidence) }
  if plan.tick != trial.plan.tick { found.push(:tick) }
  found
}

// Names that differ only by case are the same measure's.
pub fn key_of(measure: Measure) -> Text? { unicode.name_key(try measure.name) }

pub spec fn can_keep(trial: Trial, plan: Plan) -> Bool {
  trial.pairs.size > 0
    and trial.status() != :ended(:real)
    and trial.status() != :ended(:negligible)
    and has_room(trial, plan)
    and judges_alike(trial.plan, plan)
}

spec fn has_room(trial: Trial, plan: Plan) -> Bool { 2 * trial.pairs.size + 2 <= plan.runs }

pub spec fn judges_alike(was: Plan, now: Plan) -> Bool {
  (now.unit, now.confidence, now.tick) == (was.unit, was.confidence, was.tick)
    and now.measures.size == was.measures.size
    and every at, measure in was.measures {
      now.measures[at].threshold == measure.threshold
        and now.measures[at].name.map(it => unicode.name_key(it))
          == measure.name.map(it => unicode.name_key(it))
    }
}
