// The end of a trial.
import browser
import icons { Icon }
import ../rules/notebook { Entry }
import ../rules/trial { Verdict }
import ../text/verdicts
import ./exports

pub view VerdictCard(id: Int, entry: Entry, verdict: Verdict) {
  <section class="card verdict {verdict.name}" aria-label="Verdict" tabindex="-1" autofocus>
    <hgroup>
      <p class="eyebrow">"Verdict after {entry.trial.pairs.size.with_noun("pair", "pairs")}"</p>
      <h2>{verdicts.headline(verdict)}</h2>
    </hgroup>
    for sentence in verdicts.explain(entry, verdict) { <p>{sentence}</p> }
    <div class="row exports">
      <button class="primary" on.click={exports.copy_reports([id])}>
        <Icon name={icons.clipboard}/>"Copy the report"
      </button>
      <button on.click={exports.download_reports([id])}>"Download"</button>
      <button on.click={Window.print()}>"Print"</button>
    </div>
  </section>
}
