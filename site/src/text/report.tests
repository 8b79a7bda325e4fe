import ../rules/notebook { Notebook }
import ../rules/pair { Reading, Reason, Timings }
import ../rules/plan { Plan }
import ../rules/samples
import ./draft { Field }

// The report of a trial that has `words` in every place where she can type.
fn report_with(words: Reason) -> Text {
  var trial = Trial(Plan { ..samples.plan_of(40), title: words }, 1, Clock.now())
  samples.record_each(edit trial, [samples.noisy[..1]])
  trial.exclude(0, words)
  trial.record(1, :failed([Reading { old_time: none, new_time: none }], words), Clock.now())
  trial.stop(words)
  markdown(1, Entry { trial }, Sequel {}, Draft { position: 2, old_text: words })
}

test "a title or a reason isn't taken for Markdown" {
  lines = report_with(`__proto__ in C:\<dir> took ~5~10 s`).lines()
  written = `\_\_proto\_\_ in C:\\\<dir> took \~5\~10 s`
  expect lines[0] == "# {written}"
  expect lines.any(it => it.ends_with("| Excluded after pair 1: {written} |"))
}

const pieces: List<Text> = [
  `\`, "`", "*", "_", "~", "[", "]", "(x)", "<b>", "&lt;", "|", "#", "$", "!", "é", "a b",
  "https://a", "www.a",
]

// What a reader is sure to see, with "�" for whatever a renderer might act on. That includes the
// start of an address, in which a backslash would be shown.
fn as_read(source: Str) -> Text {
  var shown = "", is_escaped = false
  for char in source.replace("https://", "�").replace("www.", "�").chars {
    if char == '\\' and not is_escaped {
      is_escaped = true
    } else {
      shown.push_char(if not is_escaped and "`*_~[]<&|#$".contains("{char}") { '�' } else { char })
      is_escaped = false
    }
  }

  shown
}

test "whatever she types is read as she typed it, all through the report" (
  first: u8,
  rest: List<u8>,
) {
  words = ([first] + rest).map(it => pieces[it % pieces.size]).join("")
  expect as_read(report_with(words)) == as_read(report_with("WORDS")).replace("WORDS", words)
}

// A real verdict that has a measure's name in every place where one can be.
fn report_naming(name: Str) -> Text {
  var trial = Trial(samples.plan_with([("Paint", 2.0), (name, 2.0)]), 1, Clock.now())
  samples.record_each(edit trial, [
    samples.paint[..4],
    [(1501.0, 1580.0)] + samples.slow_load[1..4],
  ])
  :asking(asked) = trial.status() else panic("the first pair is slow")
  trial.answer(asked, true)
  samples.record_each(edit trial, [samples.paint[..1], samples.slow_load[..1]])
  draft = Draft { position: 5 }.with_text(Field { measure: 1, build: :old_build }, "12")
  expect trial.status() == :ended(:real)
  markdown(1, Entry { trial }, Sequel {}, draft)
}

test "the report gives each measure's range and every timing, in tables that a name leaves whole" {
  lines = report_naming("a|b *c*").lines()
  name = `a\|b \*c\*`
  expect lines[6..10] == [
    "| Measure | Threshold | Change | Range | Standing |",
    "|-|-:|-:|-:|-|",
    "| Paint | 2% | 0.00% | −4.32% to +4.52% | Still open |",
    "| {name} | 2% | +4.89% | +2.64% to +7.18% | Above its threshold |",
  ]
  expect lines.any(it => it.contains("with thresholds of 2% for Paint and 2% for {name}, 40 runs"))
  expect lines.any(it => it.contains("each range is worked out at 97.5%"))

  at = lines.find("| Pair | Order | Measure | Old (ms) | New (ms) | Change | Recorded | Standing |")
    else panic("the pairs have no table")
  expect lines[at + 1] == "|-:|-|-|-:|-:|-:|-|-|" and lines[at + 12] == ""
  rows = lines[at + 2..at + 12].map(it => it.split_text(" | ").list())
  expect rows.all(it => it.size == 8)
  expect rows[..4].map(it => [it[0], it[2], it[3], it[4], it[5], it[7]].join(" ")) == [
    "| 1 Paint 401 403 +0.50% Excluded after pair 4: The machine was warming up |",
    "| 1 {name} 1501 1580 +5.26% Excluded after pair 4: The machine was warming up |",
    "| 2 Paint 404 401 −0.74% Counted |",
    "| 2 {name} 1207 1262 +4.56% Counted |",
  ]
}

test "a measure's name is read as she typed it, and never starts a line or an item" (
  picks: [u8; 4],
) {
  name = picks.map(it => pieces[it % pieces.size]).join("")
  plain = report_naming("WORDS")
  expect as_read(report_naming(name)) == as_read(plain).replace("WORDS", name)
  expect not plain.contains("\nWORDS") and not plain.contains("- WORDS")
}

test "a report says which pairs were kept, and not that its plan came before any timing" {
  (count, span, kept) = each(
    (1, "pair 1", "Pair 1 was"),
    (2, "pairs 1 and 2", "Pairs 1 and 2 were"),
    (3, "pairs 1 to 3", "Pairs 1 to 3 were"),
  )
  var book = Notebook()
  for _ in 0..7 { _ = book.start(samples.plan_of(10), 1, Clock.now()) }
  for at in 0..count {
    book.apply(7, :record(at, :counted([Timings { old_time: 9.0, new_time: 9.5 }]), Clock.now()))
  }

  id = book.revise(7, samples.plan_of(20), 2, Clock.now(), keeps_timings: true)
  book.apply(id, :record(count, :counted([Timings { old_time: 9.1, new_time: 9.4 }]), Clock.now()))
  book.apply(id, :stop("I ran out of time"))
  book.delete(7)
  entry = book.entries[id]
  lines = markdown(id, entry, book.sequel(id), Draft { position: count + 1 }).lines()
  expect lines.has(
    "- Trial 8 was fixed at {entry.trial.started_at}, after {span}, with a 2% threshold, 20 runs and 95% confidence."
  )
  expect lines.has(
    "- {kept} kept from trial 7. The budget was chosen afterward, but the rest of the terms were fixed before any timing."
  )
}
