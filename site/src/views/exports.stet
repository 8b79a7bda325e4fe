// Copying and downloading trials' reports. Several go in one text, in the order that they're given.
import browser
import widgets/toasts
import ../state
import ../text/report

pub action copy_reports(ids: List<Int>) {
  skip if running

  if await Clipboard.write(reports(ids)) {
    toasts.show("The report was copied, as Markdown.", kind: :success)
  } else {
    toasts.show("This browser wouldn't copy the report. Download it instead.", kind: :error)
  }
}

pub fn download_reports(ids: [Int]) {
  name: Text = if ids is [only] { "slowdown-trial-{only}.md" } else { "slowdown-trials.md" }
  Files.download(File([reports(ids)], name))
}

fn reports(ids: [Int]) -> Text { ids.map(id => report_of(id)).join("\n") }

fn report_of(id: Int) -> Text {
  entry = state.entries[id]
  report.markdown(id, entry, state.sequel(id), state.draft_for(id, entry.trial.pairs.size))
}
