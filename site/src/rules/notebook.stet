// All of one person's trials. The page saves a Notebook, and reaches a trial only through it.
import json { Json }
import ./drift { Drift }
import ./pair { Outcome, Reason }
import ./plan { Plan }
import ./practice { Scenario }
import ./trial { Refused, Trial, Verdict }

// An earlier trial of the same change. Each new try is another chance of a fluke, so the later
// trial keeps this record even if the earlier one is deleted.
pub data Attempt { key id: Int, plan: Plan, pair_count: Int, verdict: Verdict }

// An entry has a `scenario` if it's for practice.
pub data Entry { trial: Trial, earlier: List<Attempt> = [], scenario: Scenario? = none }

pub type Step =
  | record(position: Int, outcome: Outcome, now: Moment)
  | exclude(position: Size, reason: Reason)
  | answer(asked: Drift, is_excluded: Bool)
  | stop(Reason)

pub type Notebook { pub readonly entries: Map<Int, Entry>, next_id: Int }
  claim every id, _ in @entries { id < @next_id }
  claim every method {
    every id, was in old @entries {
      if @entries.get(id) is some(now) { follows(was.trial, now.trial) }
    }
  }

pub Notebook is Json

spec fn follows(was: Trial, now: Trial) -> Bool {
  identical(now.plan, was.plan)
    and now.rule == was.rule
    and trial.keeps_evidence(was.pairs, now.pairs)
    and trial.keeps_answers(was.answers, now.answers)
    and (not was.has_ended() or identical(now, was))
}

pub fn Notebook.new() -> Notebook { Notebook { entries: Map(), next_id: 1 } }

// Returns the new trial's id.
pub fn Notebook.start(
  edit self,
  plan: Plan,
  seed: u32,
  now: Moment,
  scenario: Scenario? = none,
) -> Int {
  claim @entries[result].trial.rule == :in_seconds

  @add(Entry { trial: Trial(plan, seed, now), scenario })
}

// Changing a trial's plan ends that trial and starts another, with none of its timings.
pub fn Notebook.revise(edit self, id: Int, plan: Plan, seed: u32, now: Moment) -> Int {
  claim succeeds == (old @entries).has(id)
  claim if succeeds { @entries[result].trial.rule == :in_seconds }
  claim if succeeds {
    @entries[id].trial.has_ended() and not (old @entries).has(result)
  }

  claim if succeeds {
    identical(@entries[result].trial.plan, plan) and @entries[result].trial.pairs.is_empty()
  }

  edit entry = @entries.get(id) else fail Refused {}
  if not entry.trial.has_ended() { entry.trial.stop("A new trial took its place") }
  :ended(verdict) = entry.trial.status() else panic("a stopped trial has ended")
  attempt = Attempt { id, plan: entry.trial.plan, pair_count: entry.trial.pairs.size, verdict }
  successor = Entry { ..entry, trial: Trial(plan, seed, now), earlier: entry.earlier + [attempt] }
  @add(successor)
}

pub fn Notebook.apply(edit self, id: Int, step: Step) {
  edit entry = @entries.get(id) else fail Refused {}
  match step {
    :record(position, outcome, now) => entry.trial.record(position, outcome, now)
    :exclude(position, reason) => entry.trial.exclude(position, reason)
    :answer(asked, is_excluded) => entry.trial.answer(asked, is_excluded)
    :stop(reason) => entry.trial.stop(reason)
  }
}

pub fn Notebook.delete(edit self, id: Int) { @entries.retain((other, _) => other != id) }

fn Notebook.add(edit self, take entry: Entry) -> Int {
  id = @next_id
  @next_id += 1
  @entries[id] = entry
  id
}
