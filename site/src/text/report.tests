import ../rules/pair { Reading, Reason }
import ../rules/plan { Plan }
import ../rules/samples

// The report of a trial that has `words` in every place where she can type.
fn report_with(words: Reason) -> Text {
  var trial = Trial(Plan { ..samples.plan_of(40), title: words }, 1, Clock.now())
  samples.record_all(edit trial, samples.noisy[..1])
  trial.exclude(0, words)
  trial.record(1, :failed([Reading { old_time: none, new_time: none }], words), Clock.now())
  trial.stop(words)
  markdown(1, Entry { trial }, Sequel {}, Draft { position: 2, old_text: words }, :unresolved)
}

test "a title or a reason isn't taken for Markdown" {
  lines = report_with(`__proto__ in C:\<dir> took ~5~10 s`).lines()
  written = `\_\_proto\_\_ in C:\\\<dir> took \~5\~10 s`
  expect lines[0] == "# {written}"
  expect lines.any(it => it.ends_with("| Excluded after pair 1: {written} |"))
}

const pieces: List<Text> = [
  `\`, "`", "*", "_", "~", "[", "]", "(x)", "<b>", "&lt;", "|", "#", "$", "!", "é", "a b",
  "https://a", "www.a",
]

// What a reader is sure to see, with "�" for whatever a renderer might act on. That includes the
// start of an address, in which a backslash would be shown.
fn as_read(source: Str) -> Text {
  var shown = "", is_escaped = false
  for char in source.replace("https://", "�").replace("www.", "�").chars {
    if char == '\\' and not is_escaped {
      is_escaped = true
    } else {
      shown.push_char(if not is_escaped and "`*_~[]<&|#$".contains("{char}") { '�' } else { char })
      is_escaped = false
    }
  }

  shown
}

test "whatever she types is read as she typed it, all through the report" (
  first: u8,
  rest: List<u8>,
) {
  words = ([first] + rest).map(it => pieces[it % pieces.size]).join("")
  expect as_read(report_with(words)) == as_read(report_with("WORDS")).replace("WORDS", words)
}
