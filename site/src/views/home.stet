// The first screen.
import icons { Icon }
import router
import ../rules/plan { Measure, Plan }
import ../state
import ../text/method
import ./method_section { MethodSection }
import ./plan_form { PlanForm }
import ./practice_card { PracticeMenu }
import ./trial_list { TrialList }

fn usual_plan() -> Plan {
  Plan {
    title: "",
    measures: [Measure { threshold: 2.0 }],
    runs: 40,
    confidence: :ninety_five,
    unit: :milliseconds,
  }
}

pub view Home() {
  <title>"Is the slowdown real?"</title>
  <hgroup class="hero">
    <h1>"Is the slowdown " <em>"real?"</em></h1>
    <p>
      "Time the old build and the new one, a pair at a time. After each pair, this page tells you whether you can stop."
    </p>
  </hgroup>
  if state.entries.keys().last_where(id => not state.entries[id].trial.has_ended()) is some(id) {
    <a class="button resume" href="?trial={id}">
      "Continue “{state.entries[id].trial.plan.title}”" <Icon name={icons.arrow_right}/>
    </a>
  }
  <PlanForm initial={usual_plan()} on.start={router.push("?trial={state.start(value)}")}/>
  <PracticeMenu/>
  if state.entries.size > 0 { <TrialList/> }
  <MethodSection paragraphs={method.paragraphs}/>
}
