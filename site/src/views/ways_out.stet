// What she can do when the pair that's asked for can't be finished.
import ../rules/plan { Plan }
import ../state
import ../text/draft { Draft }
import ../text/phrases
import ./reason_dialog { ReasonDialog }

type Way = failing | stopping

pub view WaysOut(id: Int, draft: Draft, plan: Plan) {
  var chosen: Way? = none

  <div class="ways-out">
    <button class="ghost small" on.click={@chosen = :failing}>"A run failed…"</button>
    <button class="ghost small" on.click={@chosen = :stopping}>"Stop early…"</button>
  </div>
  if @chosen == :failing {
    <ReasonDialog
      title="Give up on pair {draft.position + 1}?"
      accept="Exclude both runs"
      suggestions={["The browser crashed", "The network dropped", "I was interrupted"]}
      on.give={state.record(id, draft.position, :failed(draft.readings(plan), value))}
      on.close={@chosen = none}
    >
      "A run can't be repeated by itself. The whole pair is excluded, and uses two runs of the budget."
      for at, field in draft.typed_fields(plan) key at {
        if draft.timing_or_zero(field, plan) is none {
          <span class="caution">
            "“{draft.text_for(field)}”"
            if plan.has_named_measures() { ", for {phrases.field_name(field, plan)}," }
            " can't be read as a timing, so it won't be in the record. To keep it, cancel and correct it."
          </span>
        }
      }
    </ReasonDialog>
  } else if @chosen == :stopping {
    <ReasonDialog
      title="Stop this trial?"
      accept="Stop as unresolved"
      suggestions={["I ran out of time", "The change was reverted"]}
      on.give={state.apply(id, :stop(value))}
      on.close={@chosen = none}
    >
      "It will be reported as unresolved, and can't be resumed."
      if state.is_all_saved { " For a break, just close the page." }
    </ReasonDialog>
  }
}
