// The trials that come from one another by revising are a series. Each lists the others, since
// every new try is another chance of a fluke.
part of notebook

// A series has its first trial's id.
fn series_of(id: Int, entry: Entry) -> Int { entry.earlier.first()?.id else id }

// This takes just the entries, since `delete` needs it while the notebook is half changed.
fn has_series(entries: Map<Int, Entry>, series: Int) -> Bool {
  entries.any((id, entry) => series_of(id, entry) == series)
}

// The trials of a series that are still here.
fn Notebook.members(self, series: Int) -> List<Int> {
  @entries.keys().filter(id => series_of(id, @entries[id]) == series)
}

fn Notebook.deleted_members(self, series: Int) -> List<Int> {
  @deleted.keys().filter(id => @deleted[id].series == series)
}

// The claims go by this, and not by the lists above, so that a slip there can't get into them too.
spec fn Notebook.are_related(self, one: Int, other: Int) -> Bool {
  (some(first), some(second)) = (@entries.get(one), @entries.get(other)) else return false
  series_of(one, first) == series_of(other, second)
}

// Whether another trial of its series is still here.
pub fn Notebook.has_relative(self, id: Int) -> Bool {
  entry = @entries.get(id) else return false
  @members(series_of(id, entry)).any(other => other != id)
}

// What one trial's record says of another in its series. It's kept even if its trial is deleted.
pub data Attempt {
  key id: Int,
  plan: Plan,
  pair_count: Int,
  verdict: Verdict,
  // An unfinished one's verdict is `:unresolved`, since an older release can't read one that has
  // none.
  is_unfinished: Bool = false,
}

fn Attempt.of(id: Int, tried: Trial) -> Attempt {
  claim result.id == id and identical(result.plan, tried.plan)
  claim result.pair_count == tried.pairs.size
  claim if tried.status() is :ended(verdict) {
    result.verdict == verdict and not result.is_unfinished
  } else {
    result.is_unfinished
  }

  (verdict, is_unfinished) = match tried.status() {
    :ended(reached) => (reached, false)
    else => (Verdict.unresolved, true)
  }

  Attempt { id, plan: tried.plan, pair_count: tried.pairs.size, verdict, is_unfinished }
}

// Every attempt in this trial's series. She can go back and revise an old trial again, so there may
// be later ones that it doesn't list itself.
fn Notebook.attempts_like(self, id: Int) -> List<Attempt> {
  claim result.first()?.id == series_of(id, @entries[id])
  claim @lists_series(result, id, @next_id)

  entry = @entries[id]
  current = @current_attempts(series_of(id, entry))
  var attempts = entry.earlier + [Attempt.of(id, entry.trial)]
  for at, attempt in current {
    invariant attempts.first()?.id == series_of(id, entry)
    invariant every done in 0..at { attempts.has(current[done]) }
    invariant every listed in entry.earlier {
      @entries.has(listed.id) or @deleted.has(listed.id) or attempts.has(listed)
    }

    update_or_add(edit attempts, attempt)
  }

  attempts
}

// Each trial of a series as it now stands, or stood when it was deleted.
fn Notebook.current_attempts(self, series: Int) -> List<Attempt> {
  claim every id, entry in @entries {
    if series_of(id, entry) == series { lists(result, id, entry.trial) }
  }

  claim every _, gone in @deleted { gone.series != series or result.has(gone.attempt) }
  claim every attempt in result { @entries.has(attempt.id) or @deleted.has(attempt.id) }
  claim every one in result {
    every other in result { one.id != other.id or one == other }
  }

  @members(series).map(id => Attempt.of(id, @entries[id].trial))
    + @deleted_members(series).map(id => @deleted[id].attempt)
}

fn update_or_add(edit attempts: List<Attempt>, take attempt: Attempt) {
  claim attempts.has(attempt) and attempts.size >= old attempts.size
  claim every at, was in old attempts { attempts[at].id == was.id }
  claim every was in old attempts { was.id == attempt.id or attempts.has(was) }

  match attempts.find_where(it => it.id == attempt.id) {
    some(at) => attempts[at] = attempt
    none => attempts.push(attempt)
  }
}

// The attempts have each trial of `id`'s series apart from `newest`, whether or not it's deleted.
// An older release kept nothing of a deleted trial, which is then known only from `id`'s own list.
spec fn Notebook.lists_series(self, attempts: [Attempt], id: Int, newest: Int) -> Bool {
  require @entries.has(id)

  series = series_of(id, @entries[id])
  has_present = every other, relative in @entries {
    if other != newest and @are_related(id, other) { lists(attempts, other, relative.trial) }
  }

  has_deleted = every _, gone in @deleted { gone.series != series or attempts.has(gone.attempt) }
  has_forgotten = every listed in @entries[id].earlier {
    @entries.has(listed.id) or @deleted.has(listed.id) or attempts.has(listed)
  }

  has_present and has_deleted and has_forgotten
}

// One of the attempts is this trial, just as it stands.
spec fn lists(attempts: [Attempt], id: Int, tried: Trial) -> Bool {
  if Attempt.of(id, tried) returns attempt { attempts.has(attempt) }
}

// What has happened in a trial's series since it began. `decided` has the earlier attempts that had
// no verdict then, and have one now.
pub data Sequel { later: List<Attempt> = [], decided: List<Attempt> = [] }

pub fn Notebook.sequel(self, id: Int) -> Sequel {
  require @entries.has(id)

  spec series = series_of(id, @entries[id])
  spec earlier = @entries[id].earlier
  claim every other, relative in @entries {
    if @are_related(id, other) and Attempt.of(other, relative.trial) returns attempt {
      tells_of(result, attempt, id, earlier)
    }
  }

  claim every _, gone in @deleted {
    gone.series != series or tells_of(result, gone.attempt, id, earlier)
  }

  claim every attempt in result.later { attempt.id > id }
  claim every at in 1..result.later.size { result.later[at - 1].id <= result.later[at].id }

  entry = @entries[id]
  attempts = @attempts_like(id)
  Sequel {
    later: (attempts + @forgotten(series_of(id, entry)))
      .filter(it => it.id > id)
      .sorted_by(it => it.id),
    decided: attempts.filter(
      now => not now.is_unfinished
        and entry.earlier.any(was => was.id == now.id and was.is_unfinished)
    ),
  }
}

// The sequel to trial `id` has this attempt if it came later, or has since reached a verdict.
spec fn tells_of(sequel: Sequel, attempt: Attempt, id: Int, earlier: [Attempt]) -> Bool {
  was_unfinished = any listed in earlier { listed.id == attempt.id and listed.is_unfinished }
  (attempt.id <= id or sequel.later.has(attempt))
    and (attempt.is_unfinished or not was_unfinished or sequel.decided.has(attempt))
}
