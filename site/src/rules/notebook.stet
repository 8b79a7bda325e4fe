// All of one person's trials. The page saves a Notebook, and reaches a trial only through it.
import json { Json }
import ./drift { Drift }
import ./keeping
import ./pair { Outcome, Reason }
import ./plan { Plan }
import ./practice { Scenario }
import ./trial { Refused, Trial, Verdict }

// Another trial of the same change. Each new try is another chance of a fluke, so this record is
// kept even if its trial is deleted.
pub data Attempt {
  key id: Int,
  plan: Plan,
  pair_count: Int,
  verdict: Verdict,
  // An unfinished one's verdict is `:unresolved`, since an older release can't read one that has
  // none.
  is_unfinished: Bool = false,
}

fn Attempt.of(id: Int, tried: Trial) -> Attempt {
  claim result.id == id and identical(result.plan, tried.plan)
  claim result.pair_count == tried.pairs.size
  claim if tried.status() is :ended(verdict) {
    result.verdict == verdict and not result.is_unfinished
  } else {
    result.is_unfinished
  }

  (verdict, is_unfinished) = match tried.status() {
    :ended(reached) => (reached, false)
    else => (Verdict.unresolved, true)
  }

  Attempt { id, plan: tried.plan, pair_count: tried.pairs.size, verdict, is_unfinished }
}

// A trial's first `pair_count` pairs came from trial `from`, which may have been deleted since.
// That one may have kept some too, so `origin` is the trial that recorded the first of them.
pub data Kept { from: Int, pair_count: Int, origin: Int }

// An entry has a `scenario` if it's for practice.
pub data Entry {
  trial: Trial,
  earlier: List<Attempt> = [],
  scenario: Scenario? = none,
  kept: Kept? = none,
}

// A trial that kept its timings is saved under another name, so that an older release refuses it.
// That release would otherwise drop `kept`, and report that the plan came before any timing.
pub data SavedEntry is Json {
  trial: Trial?,
  earlier: List<Attempt> = [],
  scenario: Scenario? = none,
  kept: Kept? = none,
  carried_on: Trial? = none,
}

pub Entry is StandIn {
  fn stand_in(self) -> SavedEntry {
    SavedEntry {
      trial: if @kept is none { @trial } else { none },
      earlier: @earlier,
      scenario: @scenario,
      kept: @kept,
      carried_on: if @kept is none { none } else { @trial },
    }
  }

  fn from_stand_in(take saved: SavedEntry) -> Entry? {
    SavedEntry { trial: fresh, earlier, scenario, kept, carried_on } = take saved
    Entry { trial: try if kept is none { fresh } else { carried_on }, earlier, scenario, kept }
  }
}

pub proof fn an_entry_is_saved_whole(entry: Entry) {
  claim identical(Entry.from_stand_in(entry.stand_in()), some(entry))
  claim (entry.stand_in().trial is none) == (entry.kept is not none)
}

// What has happened in a trial's series since it began. `decided` has the earlier attempts that had
// no verdict then, and have one now.
pub data Sequel { later: List<Attempt> = [], decided: List<Attempt> = [] }

// The trials that come from one another by revising are a series, which has its first trial's id.
fn series_of(id: Int, entry: Entry) -> Int { entry.earlier.first()?.id else id }

fn origin_of(id: Int, entry: Entry) -> Int { entry.kept?.origin else id }

fn has_series(entries: Map<Int, Entry>, series: Int) -> Bool {
  entries.any((id, entry) => series_of(id, entry) == series)
}

pub type Step =
  | record(position: Int, outcome: Outcome, now: Moment)
  | exclude(position: Size, reason: Reason)
  | answer(asked: Drift, is_excluded: Bool)
  | stop(Reason)

// All that's left of a deleted trial, so that the next trial of its series can list it, and so that
// the timings which it took stay taken. An older release didn't save `kept`.
data Deleted { series: Int, attempt: Attempt, kept: Kept? = none }

// The trial that went on from another's timings.
pub data Taker { id: Int, is_deleted: Bool }

// The origin still tells, if the trial in between was deleted by an older release.
fn came_from(kept: Kept?, id: Int) -> Bool {
  claim result == (kept?.from == id or kept?.origin == id)

  kept is some(source) and (source.from == id or source.origin == id)
}

pub type Notebook {
  pub readonly entries: Map<Int, Entry>,
  next_id: Int,
  deleted: Map<Int, Deleted> = Map(),
}
  claim every id, _ in @entries { id < @next_id }
  claim every _, entry in @entries {
    if entry.kept is some(kept) { 1 <= kept.pair_count <= entry.trial.pairs.size }
  }
  claim every id, gone in @deleted {
    gone.attempt.id == id and id < @next_id and not @entries.has(id)
  }
  claim every method {
    every id, gone in old @deleted {
      if has_series(@entries, gone.series) { identical(@deleted.get(id), some(gone)) }
    }
  }
  claim every method {
    every id, was in old @entries {
      if @entries.get(id) is some(now) {
        follows(was.trial, now.trial) and identical(now, Entry { ..was, trial: now.trial })
      }
    }
  }
  claim every method except [delete] {
    every id, _ in old @entries { @entries.has(id) }
  }
  // Nothing frees a trial's timings to be kept again, not even deleting the trial that took them.
  claim every method {
    every id, _ in old @entries {
      if @entries.has(id) and (old self).is_taken(id) { @is_taken(id) }
    }
  }
  // An id is never used again, so a late step for a deleted trial can't reach a newer one.
  claim every method {
    @next_id >= old @next_id
      and every id, _ in @entries { (old @entries).has(id) or id >= old @next_id }
  }

pub Notebook is Json

spec fn follows(was: Trial, now: Trial) -> Bool {
  identical(now.plan, was.plan)
    and now.rule == was.rule
    and trial.keeps_evidence(was.pairs, now.pairs)
    and trial.keeps_answers(was.answers, now.answers)
    and (not was.has_ended() or identical(now, was))
}

// Another trial of its series, which may have been deleted, went on from this one's timings.
spec fn Notebook.is_taken(self, id: Int) -> Bool {
  entry = @entries.get(id) else return false
  by_present = any other, relative in @entries {
    series_of(other, relative) == series_of(id, entry) and came_from(relative.kept, id)
  }

  by_deleted = any _, gone in @deleted {
    gone.series == series_of(id, entry) and came_from(gone.kept, id)
  }

  by_present or by_deleted
}

// No trial has come, gone or changed, apart from these.
spec fn differs_only_in(was: Notebook, now: Notebook, ids: [Int]) -> Bool {
  every id: Int {
    ids.has(id) or identical(now.entries.get(id), was.entries.get(id))
  }
}

// One of the attempts is this trial, just as it stands.
spec fn lists(attempts: [Attempt], id: Int, tried: Trial) -> Bool {
  if Attempt.of(id, tried) returns attempt { attempts.has(attempt) }
}

// The attempts have each trial of `id`'s series apart from `newest`, whether or not it's deleted.
// An older release kept nothing of a deleted trial, which is then known only from `id`'s own list.
spec fn Notebook.lists_series(self, attempts: [Attempt], id: Int, newest: Int) -> Bool {
  require @entries.has(id)

  series = series_of(id, @entries[id])
  has_present = every other, relative in @entries {
    if other != newest and series_of(other, relative) == series {
      lists(attempts, other, relative.trial)
    }
  }

  has_deleted = every _, gone in @deleted { gone.series != series or attempts.has(gone.attempt) }
  has_forgotten = every listed in @entries[id].earlier {
    @entries.has(listed.id) or @deleted.has(listed.id) or attempts.has(listed)
  }

  has_present and has_deleted and has_forgotten
}

pub fn Notebook.new() -> Notebook { Notebook { entries: Map(), next_id: 1 } }

// Returns the new trial's id.
pub fn Notebook.start(
  edit self,
  plan: Plan,
  seed: u32,
  now: Moment,
  scenario: Scenario? = none,
) -> Int {
  claim @entries[result].trial.rule == :in_seconds
  claim identical(@entries[result].trial.plan, plan) and @entries[result].trial.pairs.is_empty()
  claim @entries[result].earlier.is_empty() and @entries[result].scenario == scenario
  claim @entries[result].kept is none
  claim not (old @entries).has(result) and differs_only_in(old self, self, [result])

  @add(Entry { trial: Trial(plan, seed, now), scenario })
}

// Changing a trial's plan ends that trial and starts another, with all of its timings or none.
pub fn Notebook.revise(
  edit self,
  id: Int,
  plan: Plan,
  seed: u32,
  now: Moment,
  keeps_timings: Bool = false,
) -> Int {
  claim succeeds
    == ((old @entries).get(id) is some(was)
      and (not keeps_timings
        or (keeping.can_keep(was.trial, plan) and not (old self).is_taken(id))))
  claim if succeeds {
    differs_only_in(old self, self, [id, result])
  } else {
    identical(self, old self)
  }

  claim if succeeds { @entries[result].trial.rule == :in_seconds }
  claim if succeeds {
    @entries[id].trial.has_ended() and not (old @entries).has(result)
  }

  claim if succeeds { identical(@entries[result].trial.plan, plan) }
  claim if succeeds and not keeps_timings {
    @entries[result].trial.pairs.is_empty()
      and @entries[result].trial.answers.is_empty()
      and @entries[result].kept is none
  }

  claim if succeeds and keeps_timings { has_kept_all(@entries[result], id, (old @entries)[id]) }
  claim if succeeds {
    @entries[result].trial.stop_reason is none and @entries[result].trial.held_order is none
  }

  claim if succeeds and keeps_timings { @is_taken(id) }

  // Keeping leaves nothing behind, since no other trial has gone on from these timings.
  claim if succeeds and keeps_timings {
    every other, relative in old @entries {
      series_of(other, relative) != series_of(id, @entries[id]) or relative.kept?.from != id
    }
  }

  // Nobody gets to choose how timings are judged once she has seen them.
  claim if succeeds and not @entries[result].trial.pairs.is_empty() {
    keeping.judges_alike(@entries[id].trial.plan, @entries[result].trial.plan)
  }

  claim if succeeds {
    series_of(result, @entries[result]) == series_of(id, @entries[id])
  }

  claim if succeeds {
    identical(@entries[id].trial.pairs, (old @entries)[id].trial.pairs)
  }

  claim if succeeds { @lists_series(@entries[result].earlier, id, result) }
  claim if succeeds { @entries[result].scenario == @entries[id].scenario }

  if keeps_timings and @taker(id) is not none { fail Refused {} }
  edit entry = @entries.get(id) else fail Refused {}
  var successor = Trial(plan, seed, now), kept: Kept? = none
  if keeps_timings {
    successor = entry.trial.carried_on(plan, seed, now)
    kept = Kept { from: id, pair_count: successor.pairs.size, origin: origin_of(id, entry) }
  }

  if not entry.trial.has_ended() { entry.trial.stop("A new trial took its place") }
  scenario = copy entry.scenario
  earlier = @attempts_like(id)
  @add(Entry { trial: successor, earlier, scenario, kept })
}

// Before timings could be kept only once, they may have had several takers. This is then the first.
pub fn Notebook.taker(self, id: Int) -> Taker? {
  claim (result is not none) == @is_taken(id)

  series = series_of(id, try @entries.get(id))
  present = @entries.keys()
    .filter(it => series_of(it, @entries[it]) == series and came_from(@entries[it].kept, id))
  gone =
    @deleted.keys().filter(it => @deleted[it].series == series and came_from(@deleted[it].kept, id))
  first = try (present + gone).min()
  Taker { id: first, is_deleted: not @entries.has(first) }
}

// The entry has just the pairs and answers that trial `id` had, and says where they came from.
spec fn has_kept_all(entry: Entry, id: Int, was: Entry) -> Bool {
  identical(entry.trial.pairs, was.trial.pairs)
    and identical(entry.trial.answers, was.trial.answers)
    and entry.kept is some(kept)
    and (kept.from, kept.pair_count) == (id, was.trial.pairs.size)
}

// Every attempt in this trial's series. She can go back and revise an old trial again, so there may
// be later ones that it doesn't list itself.
fn Notebook.attempts_like(self, id: Int) -> List<Attempt> {
  claim result.first()?.id == series_of(id, @entries[id])
  claim @lists_series(result, id, @next_id)

  entry = @entries[id]
  series = series_of(id, entry)
  var attempts = entry.earlier + [Attempt.of(id, entry.trial)]
  for other, relative in @entries {
    invariant attempts.first()?.id == series
    invariant every listed in entry.earlier {
      @entries.has(listed.id) or @deleted.has(listed.id) or attempts.has(listed)
    }

    invariant every done, seen in @entries {
      if not _rest.has(done) and series_of(done, seen) == series {
        lists(attempts, done, seen.trial)
      }
    }

    if series_of(other, relative) == series {
      update_or_add(edit attempts, Attempt.of(other, relative.trial))
    }
  }

  for _, gone in @deleted {
    invariant attempts.first()?.id == series
    invariant every listed in entry.earlier {
      @entries.has(listed.id) or @deleted.has(listed.id) or attempts.has(listed)
    }

    invariant every other, relative in @entries {
      if series_of(other, relative) == series { lists(attempts, other, relative.trial) }
    }

    invariant every done, seen in @deleted {
      if not _rest.has(done) and seen.series == series { attempts.has(seen.attempt) }
    }

    if gone.series == series { update_or_add(edit attempts, gone.attempt) }
  }

  attempts
}

pub fn Notebook.sequel(self, id: Int) -> Sequel {
  require @entries.has(id)

  spec series = series_of(id, @entries[id])
  spec earlier = @entries[id].earlier
  claim every other, relative in @entries {
    if series_of(other, relative) == series and Attempt.of(other, relative.trial) returns attempt {
      tells_of(result, attempt, id, earlier)
    }
  }

  claim every _, gone in @deleted {
    gone.series != series or tells_of(result, gone.attempt, id, earlier)
  }

  claim every attempt in result.later { attempt.id > id }
  claim every at in 1..result.later.size { result.later[at - 1].id <= result.later[at].id }

  entry = @entries[id]
  attempts = @attempts_like(id)
  Sequel {
    later: (attempts + @forgotten(series_of(id, entry)))
      .filter(it => it.id > id)
      .sorted_by(it => it.id),
    decided: attempts.filter(
      now => not now.is_unfinished
        and entry.earlier.any(was => was.id == now.id and was.is_unfinished)
    ),
  }
}

// The sequel to trial `id` has this attempt if it came later, or has since reached a verdict.
spec fn tells_of(sequel: Sequel, attempt: Attempt, id: Int, earlier: [Attempt]) -> Bool {
  was_unfinished = any listed in earlier { listed.id == attempt.id and listed.is_unfinished }
  (attempt.id <= id or sequel.later.has(attempt))
    and (attempt.is_unfinished or not was_unfinished or sequel.decided.has(attempt))
}

// The attempts that an older release deleted, which are known only from the trials that list them.
fn Notebook.forgotten(self, series: Int) -> List<Attempt> {
  var found = Map<Int, Attempt>()
  for id, entry in @entries {
    if series_of(id, entry) != series { continue }
    for listed in entry.earlier {
      if not @entries.has(listed.id) and not @deleted.has(listed.id) { found[listed.id] = listed }
    }
  }

  found.values()
}

fn update_or_add(edit attempts: List<Attempt>, take attempt: Attempt) {
  claim attempts.has(attempt) and attempts.size >= old attempts.size
  claim every at, was in old attempts { attempts[at].id == was.id }
  claim every was in old attempts { was.id == attempt.id or attempts.has(was) }

  match attempts.find_where(it => it.id == attempt.id) {
    some(at) => attempts[at] = attempt
    none => attempts.push(attempt)
  }
}

pub fn Notebook.apply(edit self, id: Int, step: Step) {
  claim succeeds == ((old @entries).get(id) is some(was) and is_due(step, was.trial))
  claim if succeeds { was_taken(step, @entries[id].trial) } else { identical(self, old self) }
  claim if succeeds {
    did_no_more(step, (old @entries)[id].trial, @entries[id].trial)
  }

  claim differs_only_in(old self, self, [id])

  edit entry = @entries.get(id) else fail Refused {}
  match step {
    :record(position, outcome, now) => entry.trial.record(position, outcome, now)
    :exclude(position, reason) => entry.trial.exclude(position, reason)
    :answer(asked, is_excluded) => entry.trial.answer(asked, is_excluded)
    :stop(reason) => entry.trial.stop(reason)
  }
}

spec fn is_due(step: Step, was: Trial) -> Bool {
  match step {
    :record(position, outcome, _) => was.status() is :running
      and position == was.pairs.size
      and outcome.measure_count() == was.plan.measures.size
    :exclude(position, _) => not was.has_ended() and was.pairs.get(position)?.is_counted() == true
    :answer(asked, _) => was.status() == :asking(asked)
    :stop(_) => not was.has_ended()
  }
}

spec fn was_taken(step: Step, now: Trial) -> Bool {
  match step {
    :record(position, outcome, _) =>
      now.pairs.get(position) is some(added) and identical(added.outcome, outcome)
    :exclude(position, reason) =>
      now.pairs.get(position)?.outcome is some(:excluded(_, given, _)) and given == reason
    :answer(asked, is_excluded) => now.answers.last() is some(given)
      and identical(given.drift, asked)
      and given.is_excluded == is_excluded
    :stop(reason) => now.stop_reason == reason
  }
}

// No other pair was added or excluded along with the step.
spec fn did_no_more(step: Step, was: Trial, now: Trial) -> Bool {
  every at in 0..now.pairs.size {
    identical(now.pairs.get(at), was.pairs.get(at)) or match step {
      :record(position, _, _) => at == position
      :exclude(position, _) => at == position
      :answer(asked, is_excluded) => is_excluded and asked.from <= at < asked.until
      :stop(_) => false
    }
  }
}

// Whether another trial of its series is still here.
pub fn Notebook.has_relative(self, id: Int) -> Bool {
  entry = @entries.get(id) else return false
  @entries.any(
    (other, relative) => other != id and series_of(other, relative) == series_of(id, entry)
  )
}

// The other trials that have some of this one's pairs, since timings were kept.
pub fn Notebook.sharing_pairs(self, id: Int) -> List<Int> {
  origin = origin_of(id, @entries.get(id) else return [])
  @entries.keys().filter(other => other != id and origin_of(other, @entries[other]) == origin)
}

pub fn Notebook.delete(edit self, id: Int) {
  claim not @entries.has(id) and differs_only_in(old self, self, [id])

  // The page goes by `has_relative` when it tells her whether anything will stay.
  claim if (old @entries).has(id) { @deleted.has(id) == (old self).has_relative(id) }

  // Its attempt is remembered for just as long as its series has a trial left.
  claim if (old @entries).get(id) is some(was) and has_series(@entries, series_of(id, was)) {
    @deleted.get(id)
      == Deleted { series: series_of(id, was), attempt: Attempt.of(id, was.trial), kept: was.kept }
  }

  claim if (old @entries).has(id) {
    every _, gone in @deleted { has_series(@entries, gone.series) }
  }

  entry = @entries.get(id) else return
  @deleted[id] = Deleted {
    series: series_of(id, entry),
    attempt: Attempt.of(id, entry.trial),
    kept: entry.kept,
  }

  @entries.retain((other, _) => other != id)
  @deleted.retain((_, gone) => has_series(@entries, gone.series))
}

fn Notebook.add(edit self, take entry: Entry) -> Int {
  proved require if entry.kept is some(kept) { 1 <= kept.pair_count <= entry.trial.pairs.size }

  id = @next_id
  @next_id += 1
  @entries[id] = entry
  id
}
