// The questions that come before the first timing.
import icons { Icon }
import ../rules/plan { Confidence, Plan, Unit, max_runs, min_runs }
import ../text/refusals { Refusal, Source }
import ../text/typed
import ../text/typed_plan { TypedMeasure, TypedPlan }
import ./measure_list { MeasureList, threshold_hint }
import ./outlook { Outlook }

// `kept` is where the new trial's first timings would come from. The children follow the questions.
pub view PlanForm(initial: Plan, kept: Source? = none, children: view(), on.start: Plan) {
  var form = TypedPlan.of(initial)

  // The single threshold comes back as it was, if she names measures and then removes them all.
  var set_aside = @form.measures[0].threshold

  live is_threshold_valid = typed.threshold(@form.measures[0].threshold) is not none
  live runs = typed.runs(@form.runs)
  live is_tick_valid = @form.tick.is_blank() or typed.tick(@form.tick) is not none
  live plan = @form.to_plan()
  live refused: List<Refusal> = if kept is some(source) {
    refusals.reasons(source, @plan)
  } else {
    []
  }

  fn name_measures() {
    @set_aside = @form.measures[0].threshold
    @form.has_names = true
    @form.measures = List.filled(2, TypedMeasure { threshold: @set_aside })
    Window.focus("measure-1")
  }

  fn drop_names() {
    @form.has_names = false
    @form.measures = [TypedMeasure { threshold: @set_aside }]
    Window.focus("name-measures")
  }

  fn submit() {
    if @plan is some(plan) and @refused.is_empty() { on.start(plan) }
  }

  <div class="two-up">
    <form class="card plan" on.submit={submit()}>
      <label>
        <span class="question">"What changed?"</span>
        <input value={edit @form.title} maxlength="120" placeholder="A name for the report"/>
      </label>
      if not @form.has_names {
        // allow(old-index): There's just one measure, so it can't move.
        <Question
          text="How small a slowdown matters?"
          unit="%"
          answer={edit @form.measures[0].threshold}
          is_valid={@is_threshold_valid}
        >
          if @is_threshold_valid {
            "Anything smaller counts as negligible."
          } else {
            {threshold_hint}
          }
        </Question>
      } else {
        <MeasureList rows={edit @form.measures} on.emptied={drop_names()}/>
      }
      <small class="muted">
        "Avoid a measure that can be zero, as blocking time can. No change is a percentage of zero, so a pair that has one can't count."
      </small>
      <Question
        text="How many runs can you afford?"
        unit="runs"
        answer={edit @form.runs}
        is_valid={@runs is not none}
      >
        match @runs {
          some(count)
            if count % 2 == 0 => "That's {count / 2} pairs of old and new. You may need fewer."
          some(count) => "That's {count / 2} pairs of old and new, and a run to spare."
          none => "Give a whole number from {min_runs} to {max_runs}."
        }
      </Question>
      <div class="halves">
        <label>
          "Confidence"
          <select value={edit @form.confidence}>
            for choice in Confidence.all { <option value={choice.name}>{choice.label}</option> }
          </select>
        </label>
        <label>
          "Timings are in"
          <select value={edit @form.unit}>
            for choice in Unit.all { <option value={choice.name}>{choice.label}</option> }
          </select>
        </label>
      </div>
      <Question
        text="How often does the clock tick?"
        unit="ms"
        answer={edit @form.tick}
        is_valid={@is_tick_valid}
      >
        if @is_tick_valid {
          "Optional. A slowdown can hide between two ticks."
        } else {
          "Give a number from 0.001 to 10000, with no comma, or leave it blank."
        }
      </Question>
      // This comes after the questions, so that it's not in the way of a plan that names none.
      if not @form.has_names {
        <button type="button" id="name-measures" class="small" on.click={name_measures()}>
          <Icon name={icons.plus}/>"Judge several measures"
        </button>
      }
      children()
      if not @refused.is_empty() {
        <Refusals reasons={@refused}/>
      } else if kept is some(source) and @plan is some(plan) {
        used = 2 * source.trial.pairs.size
        <p role="status">"They use {used} runs, so {plan.runs - used} runs are left."</p>
      }
      <small class="muted">
        if kept is none {
          "These are fixed before the first timing, so that the results can't sway them. Changing them later starts a new trial."
        } else {
          "Only the title and the budget can change, so that the results can't sway how they're judged."
        }
      </small>
      <button class="primary" disabled={@plan is none or not @refused.is_empty()}>
        <Icon name={icons.lock}/>"Lock these in and begin"
      </button>
    </form>
    <Outlook form={@form} has_kept={kept is not none}/>
  </div>
}

view Refusals(reasons: [Refusal]) {
  <div class="caution" role="alert">
    <p><b>"The timings can't be kept."</b></p>
    for at, reason in reasons key at {
      <p>
        {reason.text}
        if reason.see_trial is some(id) { " " <a href="?trial={id}">"Go to trial {id}"</a> }
      </p>
    }
    <p>"To start from nothing, uncheck the box."</p>
  </div>
}

// A question with a number for its answer. The children are its hint.
view Question(text: Str, unit: Str, edit answer: Text, is_valid: Bool, children: view()) {
  <label>
    <span class="question">{text}</span>
    <span class="input">
      <input
        aria-label={text}
        inputmode="decimal"
        aria-invalid={not is_valid}
        value={edit @answer}
      />
      <span>{unit}</span>
    </span>
    <small class.danger={not is_valid} aria-live="polite">children()</small>
  </label>
}
