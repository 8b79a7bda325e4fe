// Warns of work that a reload would lose, for as long as there is any.
import browser
import widgets/toasts
import ../state
import ./exports

fn try_again() {
  if not state.save_again() { toasts.show("It still couldn't be saved.", kind: :error) }
}

// The router's own question would also stop a link within the page, which loses nothing.
fn ask_before_unloading() { window.on_beforeunload(event => event.prevent_default()) }

pub view UnsavedWarning() {
  live ids = state.unsaved
  live noun = if @ids.size == 1 { "report" } else { "reports" }

  <div class="unsaved" role="alert" on.mount={ask_before_unloading()}>
    <p>
      <b>
        match @ids {
          [] => "Your latest change isn't saved."
          [only] => "Trial {only} isn't saved as it stands."
          else => "{@ids.size} trials aren't saved as they stand."
        }
      </b>
      if @ids.is_empty() {
        " Keep this page open."
      } else {
        " Keep this page open, and download the {@noun}."
      }
      " To save, allow site data, or make room by deleting old trials in this tab. That may not work if another tab has changed them."
    </p>
    <div class="row">
      if not @ids.is_empty() {
        <button class="small" on.click={exports.download_reports(@ids)}>
          "Download the {@noun}"
        </button>
        <button
          class="small"
          aria-label="Copy the unsaved {@noun}"
          on.click={exports.copy_reports(@ids)}
        >
          "Copy"
        </button>
      }
      <button class="small" on.click={try_again()}>"Try to save"</button>
    </div>
  </div>
}
