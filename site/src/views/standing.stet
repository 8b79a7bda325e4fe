// What the counted pairs say so far.
import ../charts/funnel { Funnel }
import ../charts/ranges { Ranges }
import ../rules/trial { Trial }
import ../text/figures
import ../text/tables
import ../text/verdicts

pub view Standing(trial: Trial) {
  live is_several = trial.plan.has_named_measures()

  <section class="card standing" aria-label="Evidence">
    <dl class="figures">
      if @is_several {
        <div><dt>"Confidence"</dt><dd>{trial.plan.confidence.label}</dd></div>
        <div><dt>"Each range"</dt><dd>{figures.level_per_range(trial.plan)}</dd></div>
      } else {
        found = tables.measure_row(trial, 0)
        <div><dt>"Change"</dt><dd>{found.change}</dd></div>
        <div><dt>"{trial.plan.confidence.label} range"</dt><dd>{found.range}</dd></div>
      }
      <div><dt>"Runs used"</dt><dd>"{2 * trial.pairs.size} of {trial.plan.runs}"</dd></div>
    </dl>
    if @is_several { <Ranges trial={trial}/> } else { <Funnel trial={trial} measure={0}/> }
    if not trial.has_ended() {
      <p class="muted" role="status">
        "{verdicts.weigh(trial)} "
        if @is_several {
          "A verdict needs one whole range above its line, or every range below."
        } else {
          "A verdict needs the whole range on one side of the line."
        }
      </p>
    }
  </section>
}
