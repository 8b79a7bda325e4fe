// What she can do within one trial.
part of notebook

pub type Step =
  | record(position: Int, outcome: Outcome, now: Moment)
  | exclude(position: Size, reason: Reason)
  | answer(asked: Drift, is_excluded: Bool)
  | stop(Reason)

pub fn Notebook.apply(edit self, id: Int, step: Step) {
  claim succeeds == ((old @entries).get(id) is some(was) and is_due(step, was.trial))
  claim if succeeds { was_taken(step, @entries[id].trial) } else { identical(self, old self) }
  claim if succeeds {
    did_no_more(step, (old @entries)[id].trial, @entries[id].trial)
  }

  claim differs_only_in(old self, self, [id])

  edit entry = @entries.get(id) else fail Refused {}
  match step {
    :record(position, outcome, now) => entry.trial.record(position, outcome, now)
    :exclude(position, reason) => entry.trial.exclude(position, reason)
    :answer(asked, is_excluded) => entry.trial.answer(asked, is_excluded)
    :stop(reason) => entry.trial.stop(reason)
  }
}

spec fn is_due(step: Step, was: Trial) -> Bool {
  match step {
    :record(position, outcome, _) => was.status() is :running
      and position == was.pairs.size
      and outcome.measure_count() == was.plan.measures.size
    :exclude(position, _) => not was.has_ended() and was.pairs.get(position)?.is_counted() == true
    :answer(asked, _) => was.status() == :asking(asked)
    :stop(_) => not was.has_ended()
  }
}

spec fn was_taken(step: Step, now: Trial) -> Bool {
  match step {
    :record(position, outcome, _) =>
      now.pairs.get(position) is some(added) and identical(added.outcome, outcome)
    :exclude(position, reason) =>
      now.pairs.get(position)?.outcome is some(:excluded(_, given, _)) and given == reason
    :answer(asked, is_excluded) => now.answers.last() is some(given)
      and identical(given.drift, asked)
      and given.is_excluded == is_excluded
    :stop(reason) => now.stop_reason == reason
  }
}

// No other pair was added or excluded along with the step.
spec fn did_no_more(step: Step, was: Trial, now: Trial) -> Bool {
  every at in 0..now.pairs.size {
    identical(now.pairs.get(at), was.pairs.get(at)) or match step {
      :record(position, _, _) => at == position
      :exclude(position, _) => at == position
      :answer(asked, is_excluded) => is_excluded and asked.from <= at < asked.until
      :stop(_) => false
    }
  }
}
