// All of one person's trials. The page saves a Notebook, and reaches a trial only through it.
import json { Json }
import ./drift { Drift }
import ./pair { Outcome, Reason }
import ./plan { Plan }
import ./practice { Scenario }
import ./trial { Refused, Trial, Verdict }

// An earlier trial of the same change. Each new try is another chance of a fluke, so the later
// trial keeps this record even if the earlier one is deleted.
pub data Attempt { key id: Int, plan: Plan, pair_count: Int, verdict: Verdict }

// An entry has a `scenario` if it's for practice.
pub data Entry { trial: Trial, earlier: List<Attempt> = [], scenario: Scenario? = none }

pub type Step =
  | record(position: Int, outcome: Outcome, now: Moment)
  | exclude(position: Size, reason: Reason)
  | answer(asked: Drift, is_excluded: Bool)
  | stop(Reason)

pub type Notebook { pub readonly entries: Map<Int, Entry>, next_id: Int }
  claim every id, _ in @entries { id < @next_id }
  claim every method {
    every id, was in old @entries {
      if @entries.get(id) is some(now) { follows(was.trial, now.trial) }
    }
  }
  claim every method except [delete] {
    every id, _ in old @entries { @entries.has(id) }
  }
  // An id is never used again, so a late step for a deleted trial can't reach a newer one.
  claim every method {
    @next_id >= old @next_id
      and every id, _ in @entries { (old @entries).has(id) or id >= old @next_id }
  }

pub Notebook is Json

spec fn follows(was: Trial, now: Trial) -> Bool {
  identical(now.plan, was.plan)
    and now.rule == was.rule
    and trial.keeps_evidence(was.pairs, now.pairs)
    and trial.keeps_answers(was.answers, now.answers)
    and (not was.has_ended() or identical(now, was))
}

// No trial has come, gone or changed, apart from these.
spec fn differs_only_in(was: Notebook, now: Notebook, ids: [Int]) -> Bool {
  every id: Int {
    ids.has(id) or identical(now.entries.get(id), was.entries.get(id))
  }
}

pub fn Notebook.new() -> Notebook { Notebook { entries: Map(), next_id: 1 } }

// Returns the new trial's id.
pub fn Notebook.start(
  edit self,
  plan: Plan,
  seed: u32,
  now: Moment,
  scenario: Scenario? = none,
) -> Int {
  claim @entries[result].trial.rule == :in_seconds
  claim identical(@entries[result].trial.plan, plan) and @entries[result].trial.pairs.is_empty()
  claim not (old @entries).has(result) and differs_only_in(old self, self, [result])

  @add(Entry { trial: Trial(plan, seed, now), scenario })
}

// Changing a trial's plan ends that trial and starts another, with none of its timings.
pub fn Notebook.revise(edit self, id: Int, plan: Plan, seed: u32, now: Moment) -> Int {
  claim succeeds == (old @entries).has(id)
  claim if succeeds {
    differs_only_in(old self, self, [id, result])
  } else {
    identical(self, old self)
  }

  claim if succeeds { @entries[result].trial.rule == :in_seconds }
  claim if succeeds {
    @entries[id].trial.has_ended() and not (old @entries).has(result)
  }

  claim if succeeds {
    identical(@entries[result].trial.plan, plan) and @entries[result].trial.pairs.is_empty()
  }

  edit entry = @entries.get(id) else fail Refused {}
  if not entry.trial.has_ended() { entry.trial.stop("A new trial took its place") }
  :ended(verdict) = entry.trial.status() else panic("a stopped trial has ended")
  attempt = Attempt { id, plan: entry.trial.plan, pair_count: entry.trial.pairs.size, verdict }
  successor = Entry { ..entry, trial: Trial(plan, seed, now), earlier: entry.earlier + [attempt] }
  @add(successor)
}

pub fn Notebook.apply(edit self, id: Int, step: Step) {
  claim succeeds == ((old @entries).get(id) is some(was) and is_due(step, was.trial))
  claim if succeeds { was_taken(step, @entries[id].trial) } else { identical(self, old self) }
  claim differs_only_in(old self, self, [id])

  edit entry = @entries.get(id) else fail Refused {}
  match step {
    :record(position, outcome, now) => entry.trial.record(position, outcome, now)
    :exclude(position, reason) => entry.trial.exclude(position, reason)
    :answer(asked, is_excluded) => entry.trial.answer(asked, is_excluded)
    :stop(reason) => entry.trial.stop(reason)
  }
}

spec fn is_due(step: Step, was: Trial) -> Bool {
  match step {
    :record(position, _, _) => was.status() is :running and position == was.pairs.size
    :exclude(position, _) => not was.has_ended() and was.pairs.get(position)?.is_counted() == true
    :answer(asked, _) => was.status() == :asking(asked)
    :stop(_) => not was.has_ended()
  }
}

spec fn was_taken(step: Step, now: Trial) -> Bool {
  match step {
    :record(position, outcome, _) =>
      now.pairs.get(position) is some(added) and identical(added.outcome, outcome)
    :exclude(position, reason) =>
      now.pairs.get(position)?.outcome is some(:excluded(_, given, _)) and given == reason
    :answer(asked, is_excluded) => now.answers.last() is some(given)
      and identical(given.drift, asked)
      and given.is_excluded == is_excluded
    :stop(reason) => now.stop_reason == reason
  }
}

pub fn Notebook.delete(edit self, id: Int) {
  claim not @entries.has(id) and differs_only_in(old self, self, [id])

  @entries.retain((other, _) => other != id)
}

fn Notebook.add(edit self, take entry: Entry) -> Int {
  id = @next_id
  @next_id += 1
  @entries[id] = entry
  id
}
