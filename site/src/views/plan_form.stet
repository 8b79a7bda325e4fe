// The questions that come before the first timing.
import icons { Icon }
import ../rules/notebook { Taker }
import ../rules/plan { Confidence, Measure, Measures, Name, Plan, Unit, max_runs, min_runs }
import ../rules/trial { Trial }
import ../text/figures
import ../text/refusals
import ../text/typed
import ./measure_list { MeasureList, TypedMeasure, read_measures, threshold_hint }
import ./outlook { Outlook }

// The forecast goes by the thresholds alone. With numbers for names, it doesn't wait for hers, and
// typing them doesn't rehearse the trials again.
fn numbered_measures(thresholds: [Text]) -> Measures? {
  var measures = List<Measure>()
  for at, text in thresholds {
    name = if thresholds.size > 1 { Name.of("{at + 1}") } else { none }
    measures.push(Measure { name, threshold: try typed.threshold(text) })
  }

  Measures.of(measures)
}

// `kept` is the trial whose timings the new one would begin with, and `taker` is one that already
// has. The children follow the questions.
pub view PlanForm(
  initial: Plan,
  kept: read Trial? = none,
  taker: Taker? = none,
  children: view(),
  on.start: Plan,
) {
  var title = initial.title
  var threshold_text = figures.plain(initial.measures[0].threshold_percent())
  var named: List<TypedMeasure> = initial.measures.filter_map(it => TypedMeasure {
    name: try it.name,
    threshold: figures.plain(it.threshold_percent()),
  })

  var runs_text = "{initial.runs}"
  var confidence = initial.confidence
  var unit = initial.unit
  var tick_text = initial.tick.map(it => figures.plain(it)) else ""

  live threshold = typed.threshold(@threshold_text)
  live runs = typed.runs(@runs_text)
  live tick = typed.tick(@tick_text)
  live is_tick_valid = @tick is not none or @tick_text.is_blank()
  live name = typed.words(@title) else "Untitled change"
  live numbered = if @named.is_empty() {
    numbered_measures([@threshold_text])
  } else {
    numbered_measures(@named.map(it => it.threshold))
  }

  live chosen_measures = if @named.is_empty() { @numbered } else { read_measures(@named) }
  live sketch: Plan? = if @numbered is some(measures) and @runs is some(runs) {
    Plan { title: @name, measures, runs, confidence: @confidence, unit: @unit, tick: @tick }
  } else {
    none
  }

  // A mistake in the tick or in a name stops the trial, but not the forecast, which uses neither.
  live proposal: Plan? = if @is_tick_valid and @chosen_measures is some(measures) {
    @sketch.map(it => Plan { ..it, measures })
  } else {
    none
  }

  live objections: List<Text> = if kept is some(trial) and @proposal is some(chosen) {
    refusals.reasons(trial, chosen)
  } else {
    []
  }

  live is_refused = taker is not none or not @objections.is_empty()
  live accepted: Plan? = if @is_refused { none } else { @proposal }

  fn name_measures() {
    @named = List.filled(2, TypedMeasure { threshold: @threshold_text })
    Window.focus("measure-1")
  }

  <div class="two-up">
    <form class="card plan" on.submit={if @accepted is some(chosen) { on.start(chosen) }}>
      <label>
        <span class="question">"What changed?"</span>
        <input value={edit @title} maxlength="120" placeholder="A name for the report"/>
      </label>
      if @named.is_empty() {
        <Question
          text="How small a slowdown matters?"
          unit="%"
          answer={edit @threshold_text}
          is_valid={@threshold is not none}
        >
          if @threshold is not none {
            "Anything smaller counts as negligible."
          } else {
            {threshold_hint}
          }
        </Question>
      } else {
        <MeasureList rows={edit @named} on.emptied={Window.focus("name-measures")}/>
      }
      <small class="muted">
        "Avoid a measure that can be zero, as blocking time can. No change is a percentage of zero, so a pair that has one can't count."
      </small>
      <Question
        text="How many runs can you afford?"
        unit="runs"
        answer={edit @runs_text}
        is_valid={@runs is not none}
      >
        match @runs {
          some(count)
            if count % 2 == 0 => "That's {count / 2} pairs of old and new. You may need fewer."
          some(count) => "That's {count / 2} pairs of old and new, and a run to spare."
          none => "Give a whole number from {min_runs} to {max_runs}."
        }
      </Question>
      <div class="halves">
        <label>
          "Confidence"
          <select value={edit @confidence}>
            for choice in Confidence.all { <option value={choice.name}>{choice.label}</option> }
          </select>
        </label>
        <label>
          "Timings are in"
          <select value={edit @unit}>
            for choice in Unit.all { <option value={choice.name}>{choice.label}</option> }
          </select>
        </label>
      </div>
      <Question
        text="How often does the clock tick?"
        unit="ms"
        answer={edit @tick_text}
        is_valid={@is_tick_valid}
      >
        if @is_tick_valid {
          "Optional. A slowdown can hide between two ticks."
        } else {
          "Give a number from 0.001 to 10000, with no comma, or leave it blank."
        }
      </Question>
      // This comes after the questions, so that it's not in the way of a plan that names none.
      if @named.is_empty() {
        <button type="button" id="name-measures" class="small" on.click={name_measures()}>
          <Icon name={icons.plus}/>"Judge several measures"
        </button>
      }
      children()
      if @is_refused {
        <div class="caution" role="alert">
          <p><b>"The timings can't be kept."</b></p>
          if taker is some(first) {
            <Taken taker={first}/>
          } else {
            for at, reason in @objections key at { <p>{reason}</p> }
          }
          <p>"To start from nothing, uncheck the box."</p>
        </div>
      } else if kept is some(trial) and @accepted is some(chosen) {
        used = 2 * trial.pairs.size
        <p role="status">"They use {used} runs, so {chosen.runs - used} runs are left."</p>
      }
      <small class="muted">
        if kept is none {
          "These are fixed before the first timing, so that the results can't sway them. Changing them later starts a new trial."
        } else {
          "Only the title and the budget can change, so that the results can't sway how they're judged."
        }
      </small>
      <button class="primary" disabled={@accepted is none}>
        <Icon name={icons.lock}/>"Lock these in and begin"
      </button>
    </form>
    <Outlook plan={@sketch} names={@named.map(it => it.name)} has_kept={kept is not none}/>
  </div>
}

view Taken(taker: Taker) {
  <p>
    "Trial {taker.id} has already taken them, and timings can be kept only once. "
    if taker.is_deleted {
      "That trial has since been deleted."
    } else {
      <a href="?trial={taker.id}">"Go to trial {taker.id}"</a>
    }
  </p>
}

// A question with a number for its answer. The children are its hint.
view Question(text: Str, unit: Str, edit answer: Text, is_valid: Bool, children: view()) {
  <label>
    <span class="question">{text}</span>
    <span class="input">
      <input
        aria-label={text}
        inputmode="decimal"
        aria-invalid={not is_valid}
        value={edit @answer}
      />
      <span>{unit}</span>
    </span>
    <small class.danger={not is_valid} aria-live="polite">children()</small>
  </label>
}
