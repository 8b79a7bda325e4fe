import ../rules/pair { Reason }
import ../rules/plan { Plan }
import ../rules/samples

// The report of a trial that has `words` in every place where she can type.
fn report_with(words: Reason) -> Text {
  var trial = Trial(Plan { ..samples.plan_of(40), title: words }, 1, Clock.now())
  samples.record_all(edit trial, samples.noisy[..1])
  trial.exclude(0, words)
  trial.record(1, :failed(none, none, words), Clock.now())
  trial.stop(words)
  markdown(1, Entry { trial }, Draft { position: 2, old_text: words }, :unresolved)
}

test "a title or a reason isn't taken for Markdown" {
  lines = report_with(`__proto__ in C:\<dir> took ~5~10 s`).lines()
  written = `\_\_proto\_\_ in C:\\\<dir> took \~5\~10 s`
  expect lines[0] == "# {written}"
  expect lines.any(it => it.ends_with("| Excluded after pair 1: {written} |"))
}
