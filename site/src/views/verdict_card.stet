// The end of a trial.
import ../rules/notebook { Entry }
import ../rules/trial { Verdict }
import ../text/wording

pub view VerdictCard(entry: Entry, verdict: Verdict) {
  <section class="card verdict {verdict.name}" aria-label="Verdict" tabindex="-1" autofocus>
    <hgroup>
      <p class="eyebrow">"Verdict after {entry.trial.pairs.size.with_noun("pair", "pairs")}"</p>
      <h2>{wording.headline(verdict)}</h2>
    </hgroup>
    for sentence in wording.explain(entry.trial, verdict) { <p>{sentence}</p> }
  </section>
}
