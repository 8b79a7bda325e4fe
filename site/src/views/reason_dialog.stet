// Asks for a reason, for anything that sets evidence aside. There's no way through without one.
import widgets/dialog
import ../rules/pair { Reason }
import ../text/typed

pub view ReasonDialog(
  title: Str,
  accept: Str,
  suggestions: [Str],
  children: view(),
  on.give: Reason,
  on.close,
) {
  var text = ""

  live reason = Reason.of(typed.words(@text) else "")

  <dialog.AlertDialog aria-label={title} on.close={on.close()}>
    <form
      on.submit={
        if @reason is some(given) {
          on.give(given)
          on.close()
        }
      }
    >
      <h2>{title}</h2>
      <p>children()</p>
      <label>"Reason" <input value={edit @text} maxlength="200" autofocus/></label>
      <div class="row">
        for suggestion in suggestions {
          <button type="button" class="small" on.click={@text = suggestion}>{suggestion}</button>
        }
      </div>
      <footer>
        <button type="button" on.click={on.close()}>"Cancel"</button>
        <button class="primary" disabled={@reason is none}>{accept}</button>
      </footer>
    </form>
  </dialog.AlertDialog>
}
