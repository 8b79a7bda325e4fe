// What the page keeps in the browser. Other files change it only through the functions here.
import storage
import ./rules/notebook { Notebook }
import ./rules/plan { Plan }

// A timing takes minutes to get, and `:unsent` is the area that outlasts a crash of the browser.
live store = storage.slot("slowdown-notebook", Notebook(), area: :unsent)

pub live entries = @store.value.entries
pub live is_unreadable = @store.is_unreadable

// Returns the new trial's id.
pub fn start(plan: Plan) -> Int {
  (seed, now) = (new_seed(), Clock.now())
  @store.change(it => it.start(plan, seed, now))
}

fn new_seed() -> u32 { u32(Random.below(1 << 32)) }
