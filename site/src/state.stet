// What the page keeps in the browser. Other files change it only through the functions here.
import json
import storage
import widgets/toasts
import ./rules/notebook { Notebook, Sequel, Step, Taker }
import ./rules/pair { Outcome }
import ./rules/plan { Plan }
import ./rules/practice { Scenario }
import ./text/draft { Draft, Field }

const notebook_key = "slowdown-notebook"
const drafts_key = "slowdown-drafts"

pub table Slot | storage_key: Str {
  notebook     | notebook_key
  drafts       | drafts_key
}

// Saved text that couldn't be read. It's known by its text, since a save moves it to another key.
pub data Unread { slot: Slot, text: Text }

// A timing takes minutes to get, and `:unsent` is the area that outlasts a crash of the browser.
live store = storage.slot(notebook_key, Notebook(), area: :unsent, shows_notice: false)
live drafts = storage.slot(drafts_key, Map<Int, Draft>(), area: :unsent, shows_notice: false)

pub live entries = @store.value.entries
pub var unread = List<Unread>()

// A slot goes on with a value that it couldn't save, or whose saved text has since been spoiled.
live is_store_adrift = @store.has_failed or @store.is_unreadable
live are_drafts_adrift = @drafts.has_failed or @drafts.is_unreadable

// What a reload would find. Each is read only while its slot is adrift, since that can be slow.
var stored_notebook: Notebook? = none
var stored_drafts: Map<Int, Draft>? = none

// The trials of which a reload would lose something.
pub live unsaved: List<Int> = @entries.keys().filter(
  id => (@stored_notebook is some(book) and book.entries.get(id) != @entries[id])
    or (@stored_drafts is some(stored) and lacks_typing(stored, id))
)

// The stored draft may have more than this tab's, from another tab, which loses nothing.
fn lacks_typing(stored: Map<Int, Draft>, id: Int) -> Bool {
  trial = @entries[id].trial
  (shown, saved) = (draft_for(id, trial.pairs.size), draft_in(stored, id, trial.pairs.size))
  shown.typed_fields(trial.plan).any(field => saved.text_for(field) != shown.text_for(field))
}

// A deletion can be unsaved too.
pub live is_all_saved =
  @unsaved.is_empty() and not (@stored_notebook is some(book) and book.entries != @entries)

live other_tabs = storage.watch("slowdown-", on.outside_change: hear_other_tab())

fn hear_other_tab() {
  list_unread()
  read_stored_notebook()
  read_stored_drafts()
}

task follow_notebook {
  restart on @store.value, @is_store_adrift

  read_stored_notebook()
}

task follow_drafts {
  restart on @drafts.value, @are_drafts_adrift

  read_stored_drafts()
}

fn read_stored_notebook() {
  @stored_notebook = if @is_store_adrift {
    json.try_decode<Notebook>(stored_text(:notebook)) else Notebook()
  } else {
    none
  }
}

fn read_stored_drafts() {
  @stored_drafts = if @are_drafts_adrift {
    json.try_decode<Map<Int, Draft>>(stored_text(:drafts)) else Map()
  } else {
    none
  }
}

fn stored_text(slot: Slot) -> Text { Storage.get(:unsent, slot.storage_key) else "" }

// Returns false if something still can't be saved.
pub fn save_again() -> Bool {
  if @is_store_adrift {
    @store.change(_ => {})
  }

  if @are_drafts_adrift {
    @drafts.change(_ => {})
  }

  read_stored_notebook()
  read_stored_drafts()
  @is_all_saved
}

task follow_saves {
  restart on @store.value, @store.is_unreadable, @drafts.value, @drafts.is_unreadable

  list_unread()
}

pub fn sequel(id: Int) -> Sequel { @store.value.sequel(id) }

pub fn has_relative(id: Int) -> Bool { @store.value.has_relative(id) }

pub fn sharing_pairs(id: Int) -> List<Int> { @store.value.sharing_pairs(id) }

pub fn taker(id: Int) -> Taker? { @store.value.taker(id) }

// Returns the new trial's id.
pub fn start(plan: Plan, scenario: Scenario? = none) -> Int {
  (seed, now) = (new_seed(), Clock.now())
  id = @store.change(it => it.start(plan, seed, now, scenario: scenario))
  drop_draft(id)
  id
}

// Returns the new trial's id, or none if another tab has just deleted the old one, kept its
// timings, or taken it to where they can't be kept.
pub fn revise(id: Int, plan: Plan, keeps_timings: Bool) -> Int? {
  (seed, now) = (new_seed(), Clock.now())
  new_id = @store.change(
    it => it.revise(id, plan, seed, now, keeps_timings: keeps_timings)
  ) catch _ {
    return none
  }

  drop_draft(new_id)
  new_id
}

pub fn delete(id: Int) {
  @store.change(it => it.delete(id))
  drop_draft(id)
}

pub fn apply(id: Int, step: Step) {
  @store.change(it => it.apply(id, step)) catch _ {
    toasts.show("That wasn't recorded, because the trial had already moved on.", kind: :warning)
  }
}

pub fn record(id: Int, position: Int, outcome: Outcome) {
  apply(id, :record(position, outcome, Clock.now()))
}

pub fn draft_for(id: Int, position: Int) -> Draft { draft_in(@drafts.value, id, position) }

fn draft_in(typed: Map<Int, Draft>, id: Int, position: Int) -> Draft {
  if typed.get(id) is some(draft) and draft.position == position { return draft }
  Draft { position }
}

// This takes just one field, since a view's copy of the others may be out of date.
pub fn set_field(id: Int, position: Int, field: Field, text: Str) {
  @drafts.change(it => it[id] = draft_in(it, id, position).with_text(field, text))
}

// A new trial needs this too, since ids start again from 1 if the notebook can't be read.
fn drop_draft(id: Int) { @drafts.change(it => it.retain((other, _) => other != id)) }

fn new_seed() -> u32 { u32(Random.below(1 << 32)) }

// Each unread text by its key. Before a slot saves over one, it copies it to a free key that begins
// with its own and ".unread".
fn find_unread() -> Map<Text, Unread> {
  var found = Map<Text, Unread>()
  for (slot, is_unreadable) in [
    (Slot.notebook, @store.is_unreadable),
    (Slot.drafts, @drafts.is_unreadable),
  ] {
    for key in Storage.keys(:unsent) {
      if (is_unreadable and key == slot.storage_key)
          or key.starts_with("{slot.storage_key}.unread") {
        found[key] = Unread { slot, text: Storage.get(:unsent, key) else continue }
      }
    }
  }

  found
}

fn list_unread() { @unread = Set.of(find_unread().values()).keys() }

pub fn discard(unwanted: Unread) {
  // Another tab may have saved something sound in its place, unheard.
  @store.read_again()
  @drafts.read_again()

  // A tab goes on with the last value that it could read or couldn't save, which mustn't go too.
  (trials, typed) = (copy @store.value, copy @drafts.value)
  for key, found in find_unread() {
    if found != unwanted { continue }
    _ = Storage.set(:unsent, key, none)  // If that's refused, the warning stays.
    if key == notebook_key { @store.set(trials) }
    if key == drafts_key { @drafts.set(typed) }
  }

  list_unread()
}
