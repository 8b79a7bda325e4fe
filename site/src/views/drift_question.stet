// Asks about warm-up or heat. The trial waits until this is answered.
import icons { Icon }
import ../rules/drift { Cause, Drift }
import ../rules/plan { Plan }
import ../state
import ../text/drifts

table question(cause: Cause) -> Str {
  :warm_up => "Was the machine still warming up?"
  :heat    => "Is the machine getting hot?"
}

table advice(cause: Cause) -> Str {
  :warm_up => "Cold caches, a JIT or a task that runs after startup can do that."
  :heat    => "A hot chip slows itself down. If that's the cause, let it cool before the next run."
}

pub view DriftQuestion(id: Int, plan: Plan, asked: Drift) {
  // The card takes the focus, and not a button, so that one Enter too many can't answer it.
  <section class="card interview asking" aria-label="A question" tabindex="-1" autofocus>
    <hgroup>
      <p class="eyebrow"><Icon name={icons.thermometer}/>"The readings have drifted"</p>
      <h2>{question(asked.cause)}</h2>
    </hgroup>
    <p>{drifts.describe(asked, plan)}</p>
    <p>"Heat or warm-up would slow both builds. {advice(asked.cause)}"</p>
    <p class="muted">
      "Go by what you know of the machine, and not by the verdict that you hope for. Your answer goes in the record."
      if plan.has_named_measures() { " It covers every measure." }
    </p>
    <div class="answers">
      <button on.click={state.apply(id, :answer(asked, true))}>
        "Yes, exclude {drifts.slow_pairs(asked)}"
      </button>
      <button on.click={state.apply(id, :answer(asked, false))}>
        "No or not sure, keep {drifts.slow_pairs(asked)}"
      </button>
    </div>
  </section>
}
