// Warns of saved text that couldn't be read, for as long as the browser holds it.
import browser
import widgets/dialog
import ../state { Slot, Unread }

table warning(slot: Slot) -> Str {
  :notebook => "Some trials saved in this browser couldn't be read."
  :drafts   => "Some timings that were typed but not yet recorded couldn't be read."
}

action ask_to_discard(unread: Unread) {
  skip if running

  if await dialog.confirm(
    "Discard the text that couldn't be read?",
    detail: "Any timings in it will be gone for good, unless you've downloaded it. The trials that you can see will stay.",
    accept: "Discard",
    is_destructive: true,
  ) {
    state.discard(unread)
  }
}

pub view UnreadWarning(unread: Unread) {
  <div class="alert danger unread" role="alert">
    <p>{warning(unread.slot)}</p>
    <div class="row">
      <button
        on.click={Files.download(File([unread.text], "{unread.slot.storage_key}-unread.txt"))}
      >
        "Download the text"
      </button>
      <button on.click={ask_to_discard(unread)}>"Discard the text…"</button>
    </div>
  </div>
}
