// Shows whether a budget is worth spending, before any of it is spent.
import ../charts/odds { OddsChart }
import ../rules/forecast { Forecast, changed_measure }
import ../rules/plan { Plan }
import ../text/figures
import ../text/typed
import ../text/typed_plan { TypedPlan }

pub view Outlook(form: TypedPlan, has_kept: Bool) {
  var noise = 1.5

  live plan = form.for_forecast()

  <section class="card outlook">
    <hgroup>
      <h2>"What could this budget settle?"</h2>
      <p>"The chance of each verdict, going by your guess at the noise."</p>
    </hgroup>
    <label class="noise">
      <span>"Runs vary by " <b>"±{@noise.to_fixed(1)}%"</b></span>
      <input
        type="range"
        aria-label="How much runs vary"
        min="0.1"
        max="12"
        step="0.1"
        value={edit @noise}
      />
    </label>
    if @plan is some(plan) {
      <Prospects plan={plan} noise={@noise}/>
      if plan.has_named_measures() {
        at = changed_measure(plan)
        name = typed.name(form.measures[at].name).map(it => Text(it)) else "measure {at + 1}"
        <p class="muted">
          "This is for the whole trial's verdict. It takes the measures as independent and equally noisy. It puts the true change in {name}, the first with the smallest threshold, and leaves the others unchanged."
        </p>
      }
      if has_kept {
        <p class="caution">
          "This forecast leaves out the kept timings. It's for a trial that starts from nothing, with all {plan.runs} runs."
        </p>
      }
      if figures.tick(typed.tick(form.tick)) is some(tick) {
        <p class="caution">
          "This forecast leaves out the clock tick of {tick}, so a verdict may take more runs, or be out of reach."
        </p>
      }
    } else {
      <p class="empty">"Give a threshold and a budget to see the forecast."</p>
    }
  </section>
}

view Prospects(plan: Plan, noise: F64) {
  live forecast = Forecast(plan, noise)
  live threshold = plan.measures[changed_measure(plan)].threshold_percent()
  live doubled = 2.0 * @threshold
  live if_unchanged = @forecast.odds(0.0)
  live if_doubled = @forecast.odds(@doubled)

  <OddsChart forecast={@forecast} threshold={@threshold} reach={max(@doubled, 3.0 * noise)}/>
  <div class="halves prospects">
    <p class="negligible">
      "If nothing changed: " <b>"{@if_unchanged.negligible.to_fixed(0)}%"</b>
      " chance of “negligible”. Expect about " <b>"{@if_unchanged.typical_runs} runs"</b> "."
    </p>
    <p class="real">
      "If it's {figures.plain(@doubled)}% slower: " <b>"{@if_doubled.real.to_fixed(0)}%"</b>
      " chance of “real”. Expect about " <b>"{@if_doubled.typical_runs} runs"</b> "."
    </p>
  </div>
  if @if_unchanged.negligible < 50.0 and @if_doubled.real < 50.0 {
    <p class="caution" role="status">
      "Either way, expect “unresolved”. More runs or a quieter machine would help."
    </p>
  }
}
