// Saved text that couldn't be read, which stays until she discards it.
part of state

pub table Slot | storage_key: Str {
  notebook     | notebook_key
  drafts       | drafts_key
}

// It's known by its text, since a save moves it to another key.
pub data Unread { slot: Slot, text: Text }

pub var unread = List<Unread>()

live other_tabs = storage.watch(key_prefix, on.outside_change: list_unread())

// A save of this tab's can find such text too, or set it aside.
task keep_unread_listed {
  restart on @store.value, @store.is_unreadable, @drafts.value, @drafts.is_unreadable

  list_unread()
}

// Each unread text by its key. Before a slot saves over one, it copies it to a free key that begins
// with its own and ".unread".
fn find_unread() -> Map<Text, Unread> {
  var found = Map<Text, Unread>()
  for (slot, is_unreadable) in [
    (Slot.notebook, @store.is_unreadable),
    (Slot.drafts, @drafts.is_unreadable),
  ] {
    for key in Storage.keys(:unsent) {
      if (is_unreadable and key == slot.storage_key)
          or key.starts_with("{slot.storage_key}.unread") {
        found[key] = Unread { slot, text: Storage.get(:unsent, key) else continue }
      }
    }
  }

  found
}

fn list_unread() { @unread = Set.of(find_unread().values()).keys() }

pub fn discard(unwanted: Unread) {
  // Another tab may have saved something sound in its place, unheard.
  @store.read_again()
  @drafts.read_again()

  // A tab goes on with the last value that it could read or couldn't save, which mustn't go too.
  (trials, typed) = (copy @store.value, copy @drafts.value)
  for key, found in find_unread() {
    if found != unwanted { continue }
    _ = Storage.set(:unsent, key, none)  // If that's refused, the warning stays.
    if key == notebook_key { @store.set(trials) }
    if key == drafts_key { @drafts.set(typed) }
  }

  list_unread()
}
