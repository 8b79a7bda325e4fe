// The verdict and all its evidence as Markdown, for a bug or a code review.
import ../rules/balance
import ../rules/notebook { Entry, Sequel }
import ../rules/trial { Trial }
import ./disclosures
import ./draft { Draft }
import ./method
import ./phrases
import ./tables
import ./verdicts

// A trial that's still going has a report too, which says that there's no verdict.
pub fn markdown(id: Int, entry: Entry, sequel: Sequel, draft: Draft) -> Text {
  (headline, sentences) = match entry.trial.status() {
    :ended(verdict) => (verdicts.headline(verdict), verdicts.explain(entry, verdict))
    :running | :asking(_) =>
      ("There's no verdict yet.", verdicts.so_far(entry) + disclosures.pending(entry.trial, draft))
  }

  var blocks: List<Text> = ["# {escaped(entry.trial.plan.title)}", "**{headline}**"]
  blocks.push(escaped(sentences.join(" ")))
  if entry.trial.plan.has_named_measures() { blocks.push(measure_table(entry.trial)) }
  blocks.push("## The record")
  blocks.push(
    (facts(id, entry) + disclosures.lines(entry, sequel, draft))
      .map(line => "- {escaped(line)}")
      .join("\n")
  )
  blocks.push(pair_table(entry.trial))
  blocks.push("## Method")
  blocks += method.paragraphs_for(entry.trial.plan)
  blocks.join("\n\n") + "\n"
}

// A title such as "Lazy <img> loading" or "Inline __proto__" would otherwise be taken for markup.
fn escaped(words: Str) -> Text {
  var text = ""
  for char in words.chars {
    if char is '\\' | '`' | '*' | '_' | '~' | '[' | ']' | '<' | '&' | '|' | '#' | '$' {
      text.push('\\')
    }

    text.push_char(char)
  }

  // An address that was made into a link would show its backslashes.
  text.replace("://", `\://`).replace("www.", `www\.`)
}

fn facts(id: Int, entry: Entry) -> List<Text> {
  trial = entry.trial
  when =
    entry.kept.map(it => "after {phrases.pairs_between(0, it.pair_count)}") else "before any timing"
  old_first = balance.count_in_order(trial.pairs, :old_first)
  new_first = balance.count_in_order(trial.pairs, :new_first)
  [
    "Trial {id} was fixed at {trial.started_at}, {when}, with {phrases.terms(trial.plan)}.",
    "Pairs counted: {old_first} with the old build first, and {new_first} with the new build first.",
    "Pairs excluded: {trial.pairs.size - old_first - new_first}.",
  ]
}

fn table_line(cells: [Text]) -> Text { "| {cells.map(it => escaped(it)).join(" | ")} |" }

fn measure_table(trial: Trial) -> Text {
  var lines: List<Text> = ["| Measure | Threshold | Change | Range | Standing |", "|-|-:|-:|-:|-|"]
  for at in 0..trial.plan.measures.size {
    found = tables.measure_row(trial, at)
    lines.push(table_line([found.name, found.threshold, found.change, found.range, found.side]))
  }

  lines.join("\n")
}

// A pair has a line for each measure, and a column to name them if the plan does.
fn pair_table(trial: Trial) -> Text {
  unit = trial.plan.unit.symbol
  (heading, rule) = if trial.plan.has_named_measures() { (" Measure |", "-|") } else { ("", "") }
  var lines: List<Text> = [
    "| Pair | Order |{heading} Old ({unit}) | New ({unit}) | Change | Recorded | Standing |",
    "|-:|-|{rule}-:|-:|-:|-|-|",
  ]

  for row in tables.pair_rows(trial) {
    for it in row.measures {
      var cells: List<Text> = ["{row.number}", row.order]
      if trial.plan.has_named_measures() { cells.push(it.measure) }
      lines.push(
        table_line(cells + [it.old_time, it.new_time, it.change, "{row.recorded_at}", row.standing])
      )
    }
  }

  lines.join("\n")
}
