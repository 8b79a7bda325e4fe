// The measures that a plan names, as she types them.
import icons { Icon }
import unicode
import ../rules/plan { max_measures, max_name_length }
import ../text/typed
import ../text/typed_plan { TypedMeasure }

pub const threshold_hint = "Give a percentage from 0.01 to 100, with at most two decimals."

fn name_problem(rows: [TypedMeasure], at: Int) -> Text? {
  name = typed.words(rows[at].name) else return "Give this measure a name, such as “First paint”."
  if typed.name(name) is none {
    return "Give a name of at most {max_name_length} characters."
  }

  if rows[..at].any(it => unicode.name_key(it.name) == unicode.name_key(name)) {
    return "Another measure has this name, apart from any capitals."
  }

  none
}

// `on.emptied` hears that the last measure was removed.
pub view MeasureList(edit rows: List<TypedMeasure>, on.emptied) {
  fn add() {
    @rows.push(TypedMeasure { threshold: @rows[@rows.size - 1].threshold })
    Window.focus("measure-{@rows.size}")
  }

  fn remove(at: Int) {
    _ = @rows.remove(at)
    if @rows.is_empty() { on.emptied() } else { Window.focus("measure-{min(at + 1, @rows.size)}") }
  }

  <fieldset class="measures">
    <legend class="question">"How small a slowdown matters in each measure?"</legend>
    for at, row in @rows key at {
      problem = name_problem(@rows, at)
      is_name_wrong = problem is not none and row.name != ""
      is_threshold_wrong = typed.threshold(row.threshold) is none
      <div>
        <input
          id="measure-{at + 1}"
          aria-label="Name of measure {at + 1}"
          aria-invalid={is_name_wrong}
          placeholder="Name"
          autocomplete="off"
          value={edit @rows[at].name}
        />
        <span class="input">
          <input
            aria-label="Threshold of measure {at + 1}"
            inputmode="decimal"
            aria-invalid={is_threshold_wrong}
            value={edit @rows[at].threshold}
          />
          <span>"%"</span>
        </span>
        <button
          type="button"
          class="ghost icon"
          aria-label="Remove measure {at + 1}"
          on.click={remove(at)}
        >
          <Icon name={icons.x}/>
        </button>
        <div aria-live="polite">
          if problem is some(hint) {
            <small class={if is_name_wrong { "danger" } else { "muted" }}>
              {hint}
            </small>
          }
          if is_threshold_wrong { <small class="danger">{threshold_hint}</small> }
        </div>
      </div>
    }
    if @rows.size == 1 {
      <small class="danger" role="alert">
        "Add a second measure, or remove this one to judge a single timing."
      </small>
    }
    <button type="button" class="small" disabled={@rows.size == max_measures} on.click={add()}>
      <Icon name={icons.plus}/>"Add a measure"
    </button>
    <small class="muted">
      "Up to {max_measures}, all timed in every run. They share the confidence."
    </small>
  </fieldset>
}
