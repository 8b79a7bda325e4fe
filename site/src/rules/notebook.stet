// All of one person's trials. The page saves a Notebook, and reaches a trial only through it.
import json { Json }
import ./drift { Drift }
import ./keeping
import ./pair { Outcome, Reason }
import ./plan { Plan }
import ./practice { Scenario }
import ./trial { Refused, Trial, Verdict }

part notebook/steps, notebook/series, notebook/taking, notebook/older_releases

// `earlier` has the attempts before this one in its series, as they stood when it began. It has a
// `scenario` if it's for practice.
pub data Entry {
  trial: Trial,
  earlier: List<Attempt> = [],
  scenario: Scenario? = none,
  kept: Kept? = none,
}

// All that's left of a deleted trial, so that the next trial of its series can list it, and so that
// the timings which it took stay taken. An older release didn't save `kept`.
data Deleted { series: Int, attempt: Attempt, kept: Kept? = none }

pub type Notebook {
  pub readonly entries: Map<Int, Entry>,
  next_id: Int,
  deleted: Map<Int, Deleted> = Map(),
}
  claim every id, _ in @entries { id < @next_id }
  claim every _, entry in @entries {
    if entry.kept is some(kept) { 1 <= kept.pair_count <= entry.trial.pairs.size }
  }
  claim every id, gone in @deleted {
    gone.attempt.id == id and id < @next_id and not @entries.has(id)
  }
  claim every method {
    every id, gone in old @deleted {
      if has_series(@entries, gone.series) { identical(@deleted.get(id), some(gone)) }
    }
  }
  claim every method {
    every id, was in old @entries {
      if @entries.get(id) is some(now) {
        follows(was.trial, now.trial) and identical(now, Entry { ..was, trial: now.trial })
      }
    }
  }
  claim every method except [delete] {
    every id, _ in old @entries { @entries.has(id) }
  }
  // Nothing frees a trial's timings to be kept again, not even deleting the trial that took them.
  claim every method {
    every id, _ in old @entries {
      if @entries.has(id) and (old self).is_taken(id) { @is_taken(id) }
    }
  }
  // An id is never used again, so a late step for a deleted trial can't reach a newer one.
  claim every method {
    @next_id >= old @next_id
      and every id, _ in @entries { (old @entries).has(id) or id >= old @next_id }
  }

pub Notebook is Json

spec fn follows(was: Trial, now: Trial) -> Bool {
  identical(now.plan, was.plan)
    and now.rule == was.rule
    and trial.keeps_evidence(was.pairs, now.pairs)
    and trial.keeps_answers(was.answers, now.answers)
    and (not was.has_ended() or identical(now, was))
}

// No trial has come, gone or changed, apart from these.
spec fn differs_only_in(was: Notebook, now: Notebook, ids: [Int]) -> Bool {
  every id: Int {
    ids.has(id) or identical(now.entries.get(id), was.entries.get(id))
  }
}

pub fn Notebook.new() -> Notebook { Notebook { entries: Map(), next_id: 1 } }

// Returns the new trial's id.
pub fn Notebook.start(
  edit self,
  plan: Plan,
  seed: u32,
  now: Moment,
  scenario: Scenario? = none,
) -> Int {
  claim @entries[result].trial.rule == :in_seconds
  claim identical(@entries[result].trial.plan, plan) and @entries[result].trial.pairs.is_empty()
  claim @entries[result].earlier.is_empty() and @entries[result].scenario == scenario
  claim @entries[result].kept is none
  claim not (old @entries).has(result) and differs_only_in(old self, self, [result])

  @add(Entry { trial: Trial(plan, seed, now), scenario })
}

// Changing a trial's plan ends that trial and starts another, with all of its timings or none.
pub fn Notebook.revise(
  edit self,
  id: Int,
  plan: Plan,
  seed: u32,
  now: Moment,
  keeps_timings: Bool = false,
) -> Int {
  // When it's allowed, and that it touches no third trial.
  claim succeeds
    == ((old @entries).get(id) is some(was)
      and (not keeps_timings
        or (keeping.can_keep(was.trial, plan) and not (old self).is_taken(id))))
  claim if succeeds {
    differs_only_in(old self, self, [id, result])
  } else {
    identical(self, old self)
  }

  // The old trial ends, with the pairs that it had.
  claim if succeeds { @entries[id].trial.has_ended() }
  claim if succeeds {
    identical(@entries[id].trial.pairs, (old @entries)[id].trial.pairs)
  }

  // The new one has a new id, the new plan and the present rule, and is practice if the old was.
  claim if succeeds { not (old @entries).has(result) }
  claim if succeeds { identical(@entries[result].trial.plan, plan) }
  claim if succeeds { @entries[result].trial.rule == :in_seconds }
  claim if succeeds { @entries[result].scenario == @entries[id].scenario }

  // It joins the old one's series, and lists every attempt in it.
  claim if succeeds { @are_related(id, result) }
  claim if succeeds { @lists_series(@entries[result].earlier, id, result) }

  // It takes all of the pairs and answers or none, and never a stop or a half-run pair's order.
  claim if succeeds and keeps_timings { has_kept_all(@entries[result], id, (old @entries)[id]) }
  claim if succeeds and keeps_timings { @is_taken(id) }
  claim if succeeds and not keeps_timings {
    @entries[result].trial.pairs.is_empty()
      and @entries[result].trial.answers.is_empty()
      and @entries[result].kept is none
  }

  claim if succeeds {
    @entries[result].trial.stop_reason is none and @entries[result].trial.held_order is none
  }

  // The last two rule out the harms that the first is there to prevent. They follow from those
  // above, but stay, since they'd still catch a gap in `is_taken` or `can_keep`.
  //
  // Keeping leaves nothing behind, since no other trial has gone on from these timings.
  claim if succeeds and keeps_timings {
    every other, relative in old @entries {
      not @are_related(id, other) or relative.kept?.from != id
    }
  }

  // Nobody gets to choose how timings are judged once she has seen them.
  claim if succeeds and not @entries[result].trial.pairs.is_empty() {
    keeping.judges_alike(@entries[id].trial.plan, @entries[result].trial.plan)
  }

  if keeps_timings and @taker(id) is not none { fail Refused {} }
  edit entry = @entries.get(id) else fail Refused {}
  var successor = Trial(plan, seed, now), kept: Kept? = none
  if keeps_timings {
    successor = entry.trial.carried_on(plan, seed, now)
    kept = Kept { from: id, pair_count: successor.pairs.size, origin: origin_of(id, entry) }
  }

  if not entry.trial.has_ended() { entry.trial.stop("A new trial took its place") }
  scenario = copy entry.scenario
  earlier = @attempts_like(id)
  @add(Entry { trial: successor, earlier, scenario, kept })
}

pub fn Notebook.delete(edit self, id: Int) {
  claim not @entries.has(id) and differs_only_in(old self, self, [id])

  // The page goes by `has_relative` when it tells her whether anything will stay.
  claim if (old @entries).has(id) { @deleted.has(id) == (old self).has_relative(id) }

  // Its attempt is remembered for just as long as its series has a trial left.
  claim if (old @entries).get(id) is some(was) and has_series(@entries, series_of(id, was)) {
    @deleted.get(id)
      == Deleted { series: series_of(id, was), attempt: Attempt.of(id, was.trial), kept: was.kept }
  }

  claim if (old @entries).has(id) {
    every _, gone in @deleted { has_series(@entries, gone.series) }
  }

  entry = @entries.get(id) else return
  @deleted[id] = Deleted {
    series: series_of(id, entry),
    attempt: Attempt.of(id, entry.trial),
    kept: entry.kept,
  }

  @entries.retain((other, _) => other != id)
  @deleted.retain((_, gone) => has_series(@entries, gone.series))
}

fn Notebook.add(edit self, take entry: Entry) -> Int {
  proved require if entry.kept is some(kept) { 1 <= kept.pair_count <= entry.trial.pairs.size }

  id = @next_id
  @next_id += 1
  @entries[id] = entry
  id
}
