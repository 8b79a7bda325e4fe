import json
import ../rules/notebook { Notebook }
import ../rules/pair { Build, Timings }
import ../rules/samples { plan_of }
import ../rules/trial { Verdict }
import ./draft { Field }

type Move = start | revise(u8) | run_two_pairs(u8) | delete(u8)

// Every record is checked after each move, so the time grows with the cube of their number.
type Moves = List<Move> where it.size <= 30

// The model never forgets a trial. Each has a budget of its own, and is real after four pairs.
data Tried { origin: Int, pair_count: Int = 0, verdict: Text? = none }

fn modeled_line(id: Int, when: Str, tried: Tried) -> Text {
  outcome = tried.verdict.map(it => "ended as {it}") else "had no verdict"
  "Trial {id} came {when}, with a 2% threshold, {10 + id} runs and 95% confidence. It {outcome} after {tried.pair_count} pairs."
}

fn modeled_record(id: Int, at_start: Map<Int, Tried>, now: Map<Int, Tried>) -> List<Text> {
  var lines = List<Text>()
  for other, tried in now {
    if other == id or tried.origin != now[id].origin { continue }
    lines.push(match at_start.get(other) {
      some(was) if was.verdict is none and tried.verdict is some(verdict) => "{modeled_line(other, "earlier", was)} It has since been called {verdict}, after {tried.pair_count} pairs."
      some(was) => modeled_line(other, "earlier", was)
      none => modeled_line(other, "later", tried)
    })
  }

  if lines.is_empty() { return lines }
  lines
    + ["Each attempt is another chance of a fluke, and the confidence here covers this one alone."]
}

test "each record has its whole series and no stranger, whatever is run, revised or deleted" (
  moves: Moves,
) {
  var book = Notebook(), model = Map<Int, Tried>(), at_start = Map<Int, Map<Int, Tried>>()
  for move in moves {
    (ids, next) = (book.entries.keys(), model.size + 1)
    match move {
      :revise(pick) if not ids.is_empty() => {
        id = ids[pick % ids.size]
        _ = book.revise(id, plan_of(10 + next), 1, Clock.now())
        if model[id].verdict is none { model[id].verdict = "unresolved" }
        at_start[next] = model
        model[next] = Tried { origin: model[id].origin }
      }
      :run_two_pairs(pick) if not ids.is_empty() => {
        id = ids[pick % ids.size]
        if model[id].verdict is not none { continue }
        for _ in 0..2 {
          timings = Timings { old_time: 112.0, new_time: 160.0 }
          book.apply(id, :record(model[id].pair_count, :counted([timings]), Clock.now()))
          model[id].pair_count += 1
        }

        if model[id].pair_count == 4 { model[id].verdict = "real" }
      }
      :delete(pick) if not ids.is_empty() => book.delete(ids[pick % ids.size])
      else => {
        _ = book.start(plan_of(10 + next), 1, Clock.now())
        at_start[next] = model
        model[next] = Tried { origin: next }
      }
    }

    for id, entry in book.entries {
      expect disclosures(entry, book.sequel(id), Draft { position: 0 })
        == modeled_record(id, at_start[id], model)
    }
  }
}

// What she may have typed for a run of a failed pair, and how the record has to show it.
table Typed | text: Str   | cell: Str {
  usual     | "1000"      | "1000"
  longer    | "1.1 s"     | "1100"
  zero      | "0"         | "0"
  long_zero | "-0,0 s"    | "0"
  blank     | ""          | "–"
  tiny      | "0.0000001" | "–"
}

// `failed` has a failed pair's four runs: the first measure's old and new, and then the second's.
type Failures = List<[Typed; 4]> where it.size <= 6

test "every excluded pair is either in a measure's range when put back, or counted as missing" (
  failed: Failures,
  has_exclusion: Bool,
  has_names: Bool,
  verdict: Verdict,
) {
  plan = if has_names { samples.lettered_plan(2) } else { plan_of(40) }
  count = plan.measures.size
  var trial = Trial(plan, 1, Clock.now())
  for runs in failed {
    var draft = Draft { position: trial.pairs.size }
    for at in 0..2 * count {
      draft = draft.with_text(Field { measure: at / 2, build: Build.all[at % 2] }, runs[at].text)
    }

    trial.record(draft.position, :failed(draft.readings(plan), "Crashed"), Clock.now())
  }

  if has_exclusion {
    samples.record_each(edit trial, List.filled(count, [(1000.0, 1000.0)]))
    trial.exclude(failed.size, "A backup ran")
  }

  new_time = if verdict == :real { 161.0 } else { 112.0 }
  if verdict == :unresolved { trial.stop("I ran out of time") }
  while not trial.has_ended() {
    samples.record_each(edit trial, List.filled(count, [(112.0, new_time)]))
  }

  expect trial.status() == :ended(verdict)
  entry = json.decode<Entry>(json.encode(Entry { trial }))
  record = disclosures(entry, Sequel {}, Draft { position: trial.pairs.size })
  var is_any_missing = false
  for at, measure in plan.measures {
    pairs = failed.map(runs => [runs[2 * at], runs[2 * at + 1]])
    for place, runs in pairs {
      cells = rows(entry.trial)[place].measures[at]
      expect [cells.old_time, cells.new_time] == runs.map(it => Text(it.cell))
    }

    missing = pairs.count(runs => runs.any(it => it is not (:usual | :longer)))
    lines = record.filter(it => not has_names or it.contains(" for {measure.label()}"))
    expect lines.filter(it => it.contains("couldn't be put back")).map(it => it.cut(' ').0.to_int())
      == if missing == 0 { [] } else { [some(missing)] }
    expect lines.any(it => it.starts_with("With the excluded pairs put back"))
      == (has_exclusion or missing < failed.size)
    if missing > 0 { is_any_missing = true }
  }

  expect wording.explain(entry, verdict).any(it => it.contains("may depend"))
    == (is_any_missing and verdict != :unresolved)
}
