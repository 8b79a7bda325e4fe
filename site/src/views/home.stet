// The first screen.
import router
import ../rules/plan { Plan }
import ../state
import ./plan_form { PlanForm }

const usual_plan = Plan {
  title: "",
  threshold: 2.0,
  runs: 40,
  confidence: :ninety_five,
  unit: :milliseconds,
}

pub view Home() {
  <title>"Is the slowdown real?"</title>
  <hgroup class="hero">
    <h1>"Is the slowdown " <em>"real?"</em></h1>
    <p>
      "Time the old build and the new one, a pair at a time. After each pair, this page tells you whether you can stop."
    </p>
  </hgroup>
  <PlanForm initial={usual_plan} on.start={router.push("?trial={state.start(value)}")}/>
}
