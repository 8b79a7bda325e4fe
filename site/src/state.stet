// What the page keeps in the browser. Other files change it only through the functions here.
import storage
import widgets/toasts
import ./rules/notebook { Notebook, Sequel, Step }
import ./rules/pair { Outcome }
import ./rules/plan { Plan }
import ./rules/practice { Scenario }
import ./text/draft { Draft }

// A timing takes minutes to get, and `:unsent` is the area that outlasts a crash of the browser.
live store = storage.slot("slowdown-notebook", Notebook(), area: :unsent)
live drafts = storage.slot("slowdown-drafts", Map<Int, Draft>(), area: :unsent)

pub live entries = @store.value.entries
pub live is_unreadable = @store.is_unreadable

pub fn sequel(id: Int) -> Sequel { @store.value.sequel(id) }

pub fn has_relative(id: Int) -> Bool { @store.value.has_relative(id) }

// Returns the new trial's id.
pub fn start(plan: Plan, scenario: Scenario? = none) -> Int {
  (seed, now) = (new_seed(), Clock.now())
  id = @store.change(it => it.start(plan, seed, now, scenario: scenario))
  drop_draft(id)
  id
}

// Returns the new trial's id, or none if another tab has just deleted the old one.
pub fn revise(id: Int, plan: Plan) -> Int? {
  (seed, now) = (new_seed(), Clock.now())
  new_id = @store.change(it => it.revise(id, plan, seed, now)) catch _ { return none }
  drop_draft(new_id)
  new_id
}

pub fn delete(id: Int) {
  @store.change(it => it.delete(id))
  drop_draft(id)
}

pub fn apply(id: Int, step: Step) {
  @store.change(it => it.apply(id, step)) catch _ {
    toasts.show("That wasn't recorded, because the trial had already moved on.", kind: :warning)
  }
}

pub fn record(id: Int, position: Int, outcome: Outcome) {
  apply(id, :record(position, outcome, Clock.now()))
}

pub fn draft_for(id: Int, position: Int) -> Draft {
  if @drafts.value.get(id) is some(draft) and draft.position == position { return draft }
  Draft { position }
}

pub fn set_draft(id: Int, draft: Draft) { @drafts.change(it => it[id] = draft) }

// A new trial needs this too, since ids start again from 1 if the notebook can't be read.
fn drop_draft(id: Int) { @drafts.change(it => it.retain((other, _) => other != id)) }

fn new_seed() -> u32 { u32(Random.below(1 << 32)) }
