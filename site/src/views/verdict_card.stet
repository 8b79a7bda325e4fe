// The end of a trial.
import browser
import icons { Icon }
import widgets/toasts
import ../rules/notebook { Entry, Sequel }
import ../rules/trial { Verdict }
import ../state
import ../text/report
import ../text/verdicts

pub action copy_report(text: Text) {
  skip if running

  if await Clipboard.write(text) {
    toasts.show("The report was copied, as Markdown.", kind: :success)
  } else {
    toasts.show("This browser wouldn't copy the report. Download it instead.", kind: :error)
  }
}

pub view VerdictCard(id: Int, entry: Entry, sequel: Sequel, verdict: Verdict) {
  live text =
    report.markdown(id, entry, sequel, state.draft_for(id, entry.trial.pairs.size), verdict)

  <section class="card verdict {verdict.name}" aria-label="Verdict" tabindex="-1" autofocus>
    <hgroup>
      <p class="eyebrow">"Verdict after {entry.trial.pairs.size.with_noun("pair", "pairs")}"</p>
      <h2>{verdicts.headline(verdict)}</h2>
    </hgroup>
    for sentence in verdicts.explain(entry, verdict) { <p>{sentence}</p> }
    <div class="row exports">
      <button class="primary" on.click={copy_report(@text)}>
        <Icon name={icons.clipboard}/>"Copy the report"
      </button>
      <button on.click={Files.download(File([@text], "slowdown-trial-{id}.md"))}>"Download"</button>
      <button on.click={Window.print()}>"Print"</button>
    </div>
  </section>
}
