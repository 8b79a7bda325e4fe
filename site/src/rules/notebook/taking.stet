// Which trial has taken another's timings. keeping.stet says what plans they can be kept under.
part of notebook

// A trial's first `pair_count` pairs came from trial `from`, which may have been deleted since.
// That one may have kept some too, so `origin` is the trial that recorded the first of them.
pub data Kept { from: Int, pair_count: Int, origin: Int }

fn origin_of(id: Int, entry: Entry) -> Int { entry.kept?.origin else id }

// The other trials that have some of this one's pairs, since timings were kept.
pub fn Notebook.sharing_pairs(self, id: Int) -> List<Int> {
  origin = origin_of(id, @entries.get(id) else return [])
  @entries.keys().filter(other => other != id and origin_of(other, @entries[other]) == origin)
}

// The trial that went on from another's timings.
pub data Taker { id: Int, is_deleted: Bool }

// Before timings could be kept only once, they may have had several takers. This is then the first.
pub fn Notebook.taker(self, id: Int) -> Taker? {
  claim (result is not none) == @is_taken(id)

  series = series_of(id, try @entries.get(id))
  present = @members(series).filter(other => came_from(@entries[other].kept, id))
  gone = @deleted_members(series).filter(other => came_from(@deleted[other].kept, id))
  first = try (present + gone).min()
  Taker { id: first, is_deleted: not @entries.has(first) }
}

// The origin still tells, if the trial in between was deleted by an older release.
fn came_from(kept: Kept?, id: Int) -> Bool {
  claim result == (kept?.from == id or kept?.origin == id)

  kept is some(source) and (source.from == id or source.origin == id)
}

// Another trial of its series, which may have been deleted, went on from this one's timings.
spec fn Notebook.is_taken(self, id: Int) -> Bool {
  entry = @entries.get(id) else return false
  by_present = any other, relative in @entries {
    @are_related(id, other) and came_from(relative.kept, id)
  }

  by_deleted = any _, gone in @deleted {
    gone.series == series_of(id, entry) and came_from(gone.kept, id)
  }

  by_present or by_deleted
}

// The entry has just the pairs and answers that trial `id` had, and says where they came from.
spec fn has_kept_all(entry: Entry, id: Int, was: Entry) -> Bool {
  identical(entry.trial.pairs, was.trial.pairs)
    and identical(entry.trial.answers, was.trial.answers)
    and entry.kept is some(kept)
    and (kept.from, kept.pair_count) == (id, was.trial.pairs.size)
}
