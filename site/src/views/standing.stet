// What the counted pairs say so far.
import ../charts/funnel { Funnel }
import ../rules/trial { Trial }
import ../text/evidence
import ../text/wording

pub view Standing(trial: Trial) {
  <section class="card standing" aria-label="Evidence">
    <dl class="figures">
      found = evidence.summary(trial, 0)
      <div><dt>"Change"</dt><dd>{found.change}</dd></div>
      <div><dt>"{trial.plan.confidence.label} range"</dt><dd>{found.range}</dd></div>
      <div><dt>"Runs used"</dt><dd>"{2 * trial.pairs.size} of {trial.plan.runs}"</dd></div>
    </dl>
    <Funnel trial={trial}/>
    if not trial.has_ended() {
      <p class="muted" role="status">
        "{wording.weigh(trial)} A verdict needs the whole range on one side of the line."
      </p>
    }
  </section>
}
