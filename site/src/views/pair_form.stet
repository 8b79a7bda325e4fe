// Asks for the next pair of timings.
import ../rules/pair { Build }
import ../rules/plan { Plan }
import ../rules/trial { Trial }
import ../rules/typos
import ../state
import ../text/draft { Draft, Field, fields }
import ../text/phrases
import ../text/typed
import ./request { Request }
import ./ways_out { WaysOut }

pub view PairForm(id: Int, trial: Trial) {
  var is_submitted = false

  live has_names = trial.plan.has_named_measures()
  live draft = state.draft_for(id, trial.pairs.size)
  live order = trial.next_order()
  live asked_for = fields(trial.plan, [@order.first, @order.second])
  live timings = @draft.readings(trial.plan).filter_map(it => it.both())
  live first_unread = @asked_for.find_where(field => @draft.timing(field, trial.plan) is none)
  live suspects: List<Size> = if @first_unread is none {
    typos.suspects(@timings, trial.pairs)
  } else {
    []
  }

  fn record() { state.record(id, trial.pairs.size, :counted(@timings)) }

  fn submit() {
    @is_submitted = true
    if @first_unread is some(at) {
      Window.focus("run-{at + 1}")
    } else if @suspects.is_empty() {
      record()
    }
  }

  <section class="card interview">
    <form on.submit={submit()} on.input={@is_submitted = false}>
      <Request trial={trial}/>
      for place, build in [@order.first, @order.second] key build.name {
        <Run build={build} place={place + 1} has_names={@has_names}>
          for at, field in @asked_for key at {
            if field.build != build { continue }
            <TimingField
              id={id}
              plan={trial.plan}
              draft={@draft}
              field={field}
              number={at + 1}
              is_submitted={@is_submitted}
            >
              if @has_names {
                {trial.plan.measures[field.measure].label()}
              } else {
                <RunCaption build={build} place={place + 1}/>
              }
            </TimingField>
          }
        </Run>
      }
      if @is_submitted and not @suspects.is_empty() {
        <div class="caution" role="alert">
          <p>
            if @has_names {
              "In {phrases.names(trial.plan, @suspects)}, a timing"
            } else {
              "One of these"
            }
            " is over twice or under half what I expected. Is it a typo? A recorded timing can't be edited."
          </p>
          <button type="button" on.click={record()}>"It's right, record it"</button>
        </div>
      }
      <button class="primary">"Record this pair"</button>
    </form>
    <WaysOut id={id} draft={@draft} plan={trial.plan}/>
  </section>
}

// The children are a run's fields. Several share its caption, and a single one has it as its own.
view Run(build: Build, place: Int, has_names: Bool, children: view()) {
  if has_names {
    <fieldset class="run {build.name}">
      <legend><RunCaption build={build} place={place}/></legend>
      children()
    </fieldset>
  } else {
    <div class="run {build.name}">children()</div>
  }
}

view RunCaption(build: Build, place: Int) {
  <b class="place">{place}</b>{build.label}
}

// `number` is the field's place in the form, from 1. The children are its caption.
view TimingField(
  id: Int,
  plan: Plan,
  draft: Draft,
  field: Field,
  number: Int,
  is_submitted: Bool,
  children: view(),
) {
  live text = draft.text_for(field)
  live label: Text = plan.measures[field.measure].name.map(
    name => "{name}, {field.build.word} build"
  ) else field.build.label
  live is_wrong = is_submitted and not @text.is_blank() and draft.timing(field, plan) is none

  <label>
    <span>children()</span>
    <span class="input">
      <input
        id="run-{number}"
        aria-label={@label}
        aria-invalid={@is_wrong}
        inputmode="decimal"
        autocomplete="off"
        autofocus={number == 1}
        value={@text}
        on.input={state.set_field(id, draft.position, field, value)}
      />
      <span>{plan.unit.symbol}</span>
    </span>
    if @is_wrong {
      <small class="danger" role="alert">
        if typed.is_zero(@text) {
          "Give a time above zero, since no change is a percentage of zero. If it's right, “A run failed…” keeps it in the record, but in no range."
        } else {
          "Give a time above zero, such as 1250 or 1.25 s, with no thousands mark."
        }
      </small>
    }
  </label>
}
