// What the page keeps in the browser, and the changes that other files can make to it. Its two
// parts deal with what couldn't be saved, and with what couldn't be read.
import json { Json }
import storage
import widgets/toasts
import ./rules/notebook { Notebook, Sequel, Step, Taker }
import ./rules/pair { Outcome }
import ./rules/plan { Plan }
import ./rules/practice { Scenario }
import ./text/draft { Draft, Field }

part state/unsaved, state/unreadable

const key_prefix = "slowdown-"
const notebook_key = "slowdown-notebook"
const drafts_key = "slowdown-drafts"

// A timing takes minutes to get, and `:unsent` is the area that outlasts a crash of the browser.
live store = storage.slot(notebook_key, Notebook(), area: :unsent, shows_notice: false)
live drafts = storage.slot(drafts_key, Map<Int, Draft>(), area: :unsent, shows_notice: false)

pub live entries = @store.value.entries

pub fn sequel(id: Int) -> Sequel { @store.value.sequel(id) }

pub fn has_relative(id: Int) -> Bool { @store.value.has_relative(id) }

pub fn sharing_pairs(id: Int) -> List<Int> { @store.value.sharing_pairs(id) }

pub fn taker(id: Int) -> Taker? { @store.value.taker(id) }

// Returns the new trial's id.
pub fn start(plan: Plan, scenario: Scenario? = none) -> Int {
  (seed, now) = (new_seed(), Clock.now())
  id = @store.change(it => it.start(plan, seed, now, scenario: scenario))
  drop_draft(id)
  id
}

// Returns the new trial's id, or none if another tab has just deleted the old one, kept its
// timings, or taken it to where they can't be kept.
pub fn revise(id: Int, plan: Plan, keeps_timings: Bool) -> Int? {
  (seed, now) = (new_seed(), Clock.now())
  new_id = @store.change(
    it => it.revise(id, plan, seed, now, keeps_timings: keeps_timings)
  ) catch _ {
    return none
  }

  drop_draft(new_id)
  new_id
}

pub fn delete(id: Int) {
  @store.change(it => it.delete(id))
  drop_draft(id)
}

pub fn apply(id: Int, step: Step) {
  @store.change(it => it.apply(id, step)) catch _ {
    toasts.show("That wasn't recorded, because the trial had already moved on.", kind: :warning)
  }
}

pub fn record(id: Int, position: Int, outcome: Outcome) {
  apply(id, :record(position, outcome, Clock.now()))
}

pub fn draft_for(id: Int, position: Int) -> Draft { draft_in(@drafts.value, id, position) }

fn draft_in(typed: Map<Int, Draft>, id: Int, position: Int) -> Draft {
  if typed.get(id) is some(draft) and draft.position == position { return draft }
  Draft { position }
}

// This takes just one field, since a view's copy of the others may be out of date.
pub fn set_field(id: Int, position: Int, field: Field, text: Str) {
  @drafts.change(it => it[id] = draft_in(it, id, position).with_text(field, text))
}

// A new trial needs this too, since ids start again from 1 if the notebook can't be read.
fn drop_draft(id: Int) { @drafts.change(it => it.retain((other, _) => other != id)) }

fn new_seed() -> u32 { u32(Random.below(1 << 32)) }
