// The trials that come from one another by revising are a series. Each lists the others, since
// every new try is another chance of a fluke.
part of notebook

// A series has its first trial's id.
fn series_of(id: Int, entry: Entry) -> Int { entry.earlier.first()?.id else id }

fn has_series(entries: Map<Int, Entry>, series: Int) -> Bool {
  entries.any((id, entry) => series_of(id, entry) == series)
}

// Whether another trial of its series is still here.
pub fn Notebook.has_relative(self, id: Int) -> Bool {
  entry = @entries.get(id) else return false
  @entries.any(
    (other, relative) => other != id and series_of(other, relative) == series_of(id, entry)
  )
}

// What one trial's record says of another in its series. It's kept even if its trial is deleted.
pub data Attempt {
  key id: Int,
  plan: Plan,
  pair_count: Int,
  verdict: Verdict,
  // An unfinished one's verdict is `:unresolved`, since an older release can't read one that has
  // none.
  is_unfinished: Bool = false,
}

fn Attempt.of(id: Int, tried: Trial) -> Attempt {
  claim result.id == id and identical(result.plan, tried.plan)
  claim result.pair_count == tried.pairs.size
  claim if tried.status() is :ended(verdict) {
    result.verdict == verdict and not result.is_unfinished
  } else {
    result.is_unfinished
  }

  (verdict, is_unfinished) = match tried.status() {
    :ended(reached) => (reached, false)
    else => (Verdict.unresolved, true)
  }

  Attempt { id, plan: tried.plan, pair_count: tried.pairs.size, verdict, is_unfinished }
}

// Every attempt in this trial's series. She can go back and revise an old trial again, so there may
// be later ones that it doesn't list itself.
fn Notebook.attempts_like(self, id: Int) -> List<Attempt> {
  claim result.first()?.id == series_of(id, @entries[id])
  claim @lists_series(result, id, @next_id)

  entry = @entries[id]
  series = series_of(id, entry)
  var attempts = entry.earlier + [Attempt.of(id, entry.trial)]
  for other, relative in @entries {
    invariant attempts.first()?.id == series
    invariant every listed in entry.earlier {
      @entries.has(listed.id) or @deleted.has(listed.id) or attempts.has(listed)
    }

    invariant every done, seen in @entries {
      if not _rest.has(done) and series_of(done, seen) == series {
        lists(attempts, done, seen.trial)
      }
    }

    if series_of(other, relative) == series {
      update_or_add(edit attempts, Attempt.of(other, relative.trial))
    }
  }

  for _, gone in @deleted {
    invariant attempts.first()?.id == series
    invariant every listed in entry.earlier {
      @entries.has(listed.id) or @deleted.has(listed.id) or attempts.has(listed)
    }

    invariant every other, relative in @entries {
      if series_of(other, relative) == series { lists(attempts, other, relative.trial) }
    }

    invariant every done, seen in @deleted {
      if not _rest.has(done) and seen.series == series { attempts.has(seen.attempt) }
    }

    if gone.series == series { update_or_add(edit attempts, gone.attempt) }
  }

  attempts
}

fn update_or_add(edit attempts: List<Attempt>, take attempt: Attempt) {
  claim attempts.has(attempt) and attempts.size >= old attempts.size
  claim every at, was in old attempts { attempts[at].id == was.id }
  claim every was in old attempts { was.id == attempt.id or attempts.has(was) }

  match attempts.find_where(it => it.id == attempt.id) {
    some(at) => attempts[at] = attempt
    none => attempts.push(attempt)
  }
}

// The attempts have each trial of `id`'s series apart from `newest`, whether or not it's deleted.
// An older release kept nothing of a deleted trial, which is then known only from `id`'s own list.
spec fn Notebook.lists_series(self, attempts: [Attempt], id: Int, newest: Int) -> Bool {
  require @entries.has(id)

  series = series_of(id, @entries[id])
  has_present = every other, relative in @entries {
    if other != newest and series_of(other, relative) == series {
      lists(attempts, other, relative.trial)
    }
  }

  has_deleted = every _, gone in @deleted { gone.series != series or attempts.has(gone.attempt) }
  has_forgotten = every listed in @entries[id].earlier {
    @entries.has(listed.id) or @deleted.has(listed.id) or attempts.has(listed)
  }

  has_present and has_deleted and has_forgotten
}

// One of the attempts is this trial, just as it stands.
spec fn lists(attempts: [Attempt], id: Int, tried: Trial) -> Bool {
  if Attempt.of(id, tried) returns attempt { attempts.has(attempt) }
}

// What has happened in a trial's series since it began. `decided` has the earlier attempts that had
// no verdict then, and have one now.
pub data Sequel { later: List<Attempt> = [], decided: List<Attempt> = [] }

pub fn Notebook.sequel(self, id: Int) -> Sequel {
  require @entries.has(id)

  spec series = series_of(id, @entries[id])
  spec earlier = @entries[id].earlier
  claim every other, relative in @entries {
    if series_of(other, relative) == series and Attempt.of(other, relative.trial) returns attempt {
      tells_of(result, attempt, id, earlier)
    }
  }

  claim every _, gone in @deleted {
    gone.series != series or tells_of(result, gone.attempt, id, earlier)
  }

  claim every attempt in result.later { attempt.id > id }
  claim every at in 1..result.later.size { result.later[at - 1].id <= result.later[at].id }

  entry = @entries[id]
  attempts = @attempts_like(id)
  Sequel {
    later: (attempts + @forgotten(series_of(id, entry)))
      .filter(it => it.id > id)
      .sorted_by(it => it.id),
    decided: attempts.filter(
      now => not now.is_unfinished
        and entry.earlier.any(was => was.id == now.id and was.is_unfinished)
    ),
  }
}

// The sequel to trial `id` has this attempt if it came later, or has since reached a verdict.
spec fn tells_of(sequel: Sequel, attempt: Attempt, id: Int, earlier: [Attempt]) -> Bool {
  was_unfinished = any listed in earlier { listed.id == attempt.id and listed.is_unfinished }
  (attempt.id <= id or sequel.later.has(attempt))
    and (attempt.is_unfinished or not was_unfinished or sequel.decided.has(attempt))
}
