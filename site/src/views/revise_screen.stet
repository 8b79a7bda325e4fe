// Changing a trial's plan, which starts a new trial.
import router
import ../rules/keeping
import ../rules/notebook { Entry }
import ../rules/plan { Plan }
import ../state
import ../text/refusals { Source }
import ./plan_form { PlanForm }

pub view ReviseScreen(id: Int, entry: Entry) {
  var is_keeping = false

  live is_offered = keeping.is_offered(entry.trial)
  live kept: Source? = if @is_keeping {
    Source { trial: entry.trial, taker: state.taker(id) }
  } else {
    none
  }

  fn revise(plan: Plan) {
    new_id = state.revise(id, plan, @is_keeping) else return

    // With `replace`, Back can't return to this form and start a second successor by accident.
    router.replace("?trial={new_id}")
  }

  <title>"A new plan · Is the slowdown real?"</title>
  <hgroup class="hero">
    <h1>"A new plan is a new trial"</h1>
    <p>
      if entry.trial.has_ended() {
        "Trial {id} keeps its verdict"
      } else {
        "Trial {id} will end as unresolved"
      }
      ", and {if @is_keeping { "all" } else { "none" }} of its timings carry over. The new trial's record will mention it. "
      <a href="?trial={id}">"Back to trial {id}"</a>
    </p>
  </hgroup>
  <PlanForm initial={entry.trial.plan} kept={@kept} on.start={revise(value)}>
    // If the offer ends while the box is checked, it stays, so that she's told why.
    if @is_offered or @is_keeping {
      <label><input type="checkbox" checked={edit @is_keeping}/>"Keep the timings so far"</label>
    }
  </PlanForm>
}
