// What she can do when the pair that's asked for can't be finished.
import ../rules/pair { Reading }
import ../rules/plan { Unit }
import ../state
import ../text/draft { Draft }
import ../text/typed
import ./reason_dialog { ReasonDialog }

type Way = failing | stopping

pub view WaysOut(id: Int, draft: Draft, unit: Unit) {
  var chosen: Way? = none

  live old_time = typed.timing(draft.old_text, unit)
  live new_time = typed.timing(draft.new_text, unit)

  <div class="ways-out">
    <button class="ghost small" on.click={@chosen = :failing}>"A run failed…"</button>
    <button class="ghost small" on.click={@chosen = :stopping}>"Stop early…"</button>
  </div>
  if @chosen == :failing {
    <ReasonDialog
      title="Give up on pair {draft.position + 1}?"
      accept="Exclude both runs"
      suggestions={["The browser crashed", "The network dropped", "I was interrupted"]}
      on.give={state.record(
        id,
        draft.position,
        :failed([Reading { old_time: @old_time, new_time: @new_time }], value),
      )}
      on.close={@chosen = none}
    >
      "A run can't be repeated by itself. The whole pair is excluded, and uses two runs of the budget."
      for build in draft.typed_builds() key build.name {
        text = draft.text_for(build)
        if typed.timing(text, unit) is none {
          <span class="caution">
            "“{text}” can't be read as a timing, so it won't be in the record. To keep it, cancel and correct it."
          </span>
        }
      }
    </ReasonDialog>
  } else if @chosen == :stopping {
    <ReasonDialog
      title="Stop this trial?"
      accept="Stop as unresolved"
      suggestions={["I ran out of time", "The change was reverted"]}
      on.give={state.apply(id, :stop(value))}
      on.close={@chosen = none}
    >
      "It will be reported as unresolved, and can't be resumed. For a break, just close the page."
    </ReasonDialog>
  }
}
