// Finds what a reload would lose, by comparing what the page shows with what's really saved.
part of state

// Follows the text that's saved for a slot, in which a reload would find `empty` if it's
// unreadable.
helper saved_copy<T: Json + Copy + Equal + Owned>(slot: storage.slot<T>, key: Str, empty: T) {
  // A slot goes on with a value that it couldn't save, or whose saved text has since been spoiled.
  live may_differ = slot.has_failed or slot.is_unreadable

  // This is none unless it may differ from the slot's value, since reading it can be slow.
  pub var after_reload: T? = none

  live other_tabs = storage.watch(key_prefix, on.outside_change: look_again())

  task follow_slot {
    restart on slot.value, @may_differ

    look_again()
  }

  fn look_again() {
    @after_reload = if @may_differ {
      json.try_decode<T>(Storage.get(:unsent, key) else "") else empty
    } else {
      none
    }
  }

  pub fn save_again() {
    // A slot has no call that only saves. An empty change does, and unlike `set`, it won't erase
    // what another tab has saved meanwhile.
    if @may_differ {
      slot.change(_ => {})
    }

    look_again()
  }
}

live saved_notebook = saved_copy(@store, notebook_key, Notebook())
live saved_drafts = saved_copy(@drafts, drafts_key, Map<Int, Draft>())

// The trials of which a reload would lose something.
pub live unsaved: List<Int> = @entries.keys().filter(
  id => (@saved_notebook.after_reload is some(book) and book.entries.get(id) != @entries[id])
    or (@saved_drafts.after_reload is some(stored) and lacks_typing(stored, id))
)

// The stored draft may have more than this tab's, from another tab, which loses nothing.
fn lacks_typing(stored: Map<Int, Draft>, id: Int) -> Bool {
  trial = @entries[id].trial
  (shown, saved) = (draft_for(id, trial.pairs.size), draft_in(stored, id, trial.pairs.size))
  shown.typed_fields(trial.plan).any(field => saved.text_for(field) != shown.text_for(field))
}

// A deletion can be unsaved too.
pub live is_all_saved = @unsaved.is_empty()
  and not (@saved_notebook.after_reload is some(book) and book.entries != @entries)

// Returns false if something still can't be saved.
pub fn save_again() -> Bool {
  @saved_notebook.save_again()
  @saved_drafts.save_again()
  @is_all_saved
}
