// What the counted pairs say so far.
import ../charts/funnel { Funnel }
import ../rules/trial { Trial }
import ../text/figures
import ../text/wording

pub view Standing(trial: Trial) {
  <section class="card standing" aria-label="Evidence">
    <dl class="figures">
      <div>
        <dt>"Change"</dt><dd>{trial.estimate(0).map(it => figures.change(it)) else "–"}</dd>
      </div>
      <div>
        <dt>"{trial.plan.confidence.label} range"</dt>
        <dd>
          if trial.interval(0) is some(range) {
            (low, high) = figures.bounds(range, trial.plan.measures[0])
            "{low} to {high}"
          } else {
            "Wide open"
          }
        </dd>
      </div>
      <div><dt>"Runs used"</dt><dd>"{2 * trial.pairs.size} of {trial.plan.runs}"</dd></div>
    </dl>
    <Funnel trial={trial}/>
    if not trial.has_ended() {
      <p class="muted" role="status">
        "{wording.weigh(trial)} A verdict needs the whole range on one side of the line."
      </p>
    }
  </section>
}
