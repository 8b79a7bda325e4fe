// Asks for the next pair of timings.
import ../rules/pair { Build, Timings }
import ../rules/trial { Trial }
import ../rules/typos
import ../state
import ../text/typed
import ./request { Request }
import ./ways_out { WaysOut }

pub view PairForm(id: Int, trial: Trial) {
  var is_submitted = false

  live draft = state.draft_for(id, trial.pairs.size)
  live order = trial.next_order()
  live old_time = typed.timing(@draft.old_text, trial.plan.unit)
  live new_time = typed.timing(@draft.new_text, trial.plan.unit)
  live timings: Timings? = if (@old_time, @new_time) is (some(old_time), some(new_time)) {
    Timings { old_time, new_time }
  } else {
    none
  }

  live is_suspect =
    @timings is some(entered) and typos.is_suspect(entered, pair.counted(trial.pairs, 0))

  fn submit() {
    @is_submitted = true
    if @timings is some(entered) {
      if not @is_suspect { state.record(id, trial.pairs.size, :counted([entered])) }
    } else {
      has_first = typed.timing(@draft.text_for(@order.first), trial.plan.unit) is not none
      Window.focus(if has_first { "run-2" } else { "run-1" })
    }
  }

  <section class="card interview">
    <form on.submit={submit()} on.input={@is_submitted = false}>
      <Request trial={trial}/>
      for place, build in [@order.first, @order.second] key build.name {
        text = @draft.text_for(build)
        is_wrong =
          @is_submitted and not text.is_blank() and typed.timing(text, trial.plan.unit) is none
        <label class="run {build.name}">
          <span><b class="place">{place + 1}</b>{build.label}</span>
          <span class="input">
            <input
              id="run-{place + 1}"
              aria-label={build.label}
              aria-invalid={is_wrong}
              inputmode="decimal"
              autocomplete="off"
              autofocus={place == 0}
              value={text}
              on.input={state.set_draft(id, @draft.with_text(build, value))}
            />
            <span>{trial.plan.unit.symbol}</span>
          </span>
          if is_wrong {
            <small class="danger" role="alert">
              "Give a time above zero, such as 1250 or 1.25 s, with no thousands mark."
            </small>
          }
        </label>
      }
      if @is_submitted and @is_suspect and @timings is some(entered) {
        <div class="caution" role="alert">
          <p>
            "One of these is over twice or under half what I expected. Is it a typo? A recorded timing can't be edited."
          </p>
          <button type="button" on.click={state.record(id, trial.pairs.size, :counted([entered]))}>
            "It's right, record it"
          </button>
        </div>
      }
      <button class="primary">"Record this pair"</button>
    </form>
    <WaysOut id={id} draft={@draft} unit={trial.plan.unit}/>
  </section>
}
