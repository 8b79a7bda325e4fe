// What it takes to share saved text with older releases of the page, in both directions.
part of notebook

// A trial that kept its timings is saved under another name, so that an older release refuses it.
// That release would otherwise drop `kept`, and report that the plan came before any timing.
pub data SavedEntry is Json {
  trial: Trial?,
  earlier: List<Attempt> = [],
  scenario: Scenario? = none,
  kept: Kept? = none,
  carried_on: Trial? = none,
}

pub Entry is StandIn {
  fn stand_in(self) -> SavedEntry {
    SavedEntry {
      trial: if @kept is none { @trial } else { none },
      earlier: @earlier,
      scenario: @scenario,
      kept: @kept,
      carried_on: if @kept is none { none } else { @trial },
    }
  }

  fn from_stand_in(take saved: SavedEntry) -> Entry? {
    SavedEntry { trial: fresh, earlier, scenario, kept, carried_on } = take saved
    Entry { trial: try if kept is none { fresh } else { carried_on }, earlier, scenario, kept }
  }
}

pub proof fn an_entry_is_saved_whole(entry: Entry) {
  claim identical(Entry.from_stand_in(entry.stand_in()), some(entry))
  claim (entry.stand_in().trial is none) == (entry.kept is not none)
}

// The attempts that an older release deleted, which are known only from the trials that list them.
fn Notebook.forgotten(self, series: Int) -> List<Attempt> {
  var found = Map<Int, Attempt>()
  for id in @members(series) {
    for listed in @entries[id].earlier {
      if not @entries.has(listed.id) and not @deleted.has(listed.id) { found[listed.id] = listed }
    }
  }

  found.values()
}
