// Changing a trial's plan, which starts a new trial.
import router
import ../rules/notebook { Entry }
import ../rules/plan { Plan }
import ../state
import ./plan_form { PlanForm }

pub view ReviseScreen(id: Int, entry: Entry) {
  fn revise(plan: Plan) {
    new_id = state.revise(id, plan) else return

    // With `replace`, Back can't return to this form and start a second successor by accident.
    router.replace("?trial={new_id}")
  }

  <title>"A new plan · Is the slowdown real?"</title>
  <hgroup class="hero">
    <h1>"A new plan is a new trial"</h1>
    <p>
      if entry.trial.has_ended() {
        "Trial {id} keeps its verdict"
      } else {
        "Trial {id} will end as unresolved"
      }
      ", and none of its timings carry over. The new trial's record will mention it. "
      <a href="?trial={id}">"Back to trial {id}"</a>
    </p>
  </hgroup>
  <PlanForm initial={entry.trial.plan} on.start={revise(value)}/>
}
