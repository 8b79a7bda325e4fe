// What she can do when the pair that's asked for can't be finished.
import ../rules/pair { Timing }
import ../state
import ./reason_dialog { ReasonDialog }

type Way = failing | stopping

// The timings are whichever of the pair's she has typed.
pub view WaysOut(id: Int, position: Int, old_time: Timing?, new_time: Timing?) {
  var chosen: Way? = none

  <div class="ways-out">
    <button class="ghost small" on.click={@chosen = :failing}>"A run failed…"</button>
    <button class="ghost small" on.click={@chosen = :stopping}>"Stop early…"</button>
  </div>
  if @chosen == :failing {
    <ReasonDialog
      title="Give up on pair {position + 1}?"
      accept="Exclude both runs"
      suggestions={["The browser crashed", "The network dropped", "I was interrupted"]}
      on.give={state.record(id, position, :failed(old_time, new_time, value))}
      on.close={@chosen = none}
    >
      "A run can't be repeated by itself. The whole pair is excluded, and uses two runs of the budget."
    </ReasonDialog>
  } else if @chosen == :stopping {
    <ReasonDialog
      title="Stop this trial?"
      accept="Stop as unresolved"
      suggestions={["I ran out of time", "The change was reverted"]}
      on.give={state.apply(id, :stop(value))}
      on.close={@chosen = none}
    >
      "It will be reported as unresolved, and can't be resumed. For a break, just close the page."
    </ReasonDialog>
  }
}
