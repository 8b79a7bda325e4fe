import ../rules/notebook { Notebook }
import ../rules/pair { Timings }
import ../rules/samples { plan_of }

type Move = start | revise(u8) | run_two_pairs(u8) | delete(u8)

// Every record is checked after each move, so the time grows with the cube of their number.
type Moves = List<Move> where it.size <= 30

// The model never forgets a trial. Each has a budget of its own, and is real after four pairs.
data Tried { origin: Int, pair_count: Int = 0, verdict: Text? = none }

fn modeled_line(id: Int, when: Str, tried: Tried) -> Text {
  outcome = tried.verdict.map(it => "ended as {it}") else "had no verdict"
  "Trial {id} came {when}, with a 2% threshold, {10 + id} runs and 95% confidence. It {outcome} after {tried.pair_count} pairs."
}

fn modeled_record(id: Int, at_start: Map<Int, Tried>, now: Map<Int, Tried>) -> List<Text> {
  var record = List<Text>()
  for other, tried in now {
    if other == id or tried.origin != now[id].origin { continue }
    record.push(match at_start.get(other) {
      some(was) if was.verdict is none and tried.verdict is some(verdict) => "{modeled_line(other, "earlier", was)} It has since been called {verdict}, after {tried.pair_count} pairs."
      some(was) => modeled_line(other, "earlier", was)
      none => modeled_line(other, "later", tried)
    })
  }

  if record.is_empty() { return record }
  record
    + ["Each attempt is another chance of a fluke, and the confidence here covers this one alone."]
}

test "each record has its whole series and no stranger, whatever is run, revised or deleted" (
  moves: Moves,
) {
  var book = Notebook(), model = Map<Int, Tried>(), at_start = Map<Int, Map<Int, Tried>>()
  for move in moves {
    (ids, next) = (book.entries.keys(), model.size + 1)
    match move {
      :revise(pick) if not ids.is_empty() => {
        id = ids[pick % ids.size]
        _ = book.revise(id, plan_of(10 + next), 1, Clock.now())
        if model[id].verdict is none { model[id].verdict = "unresolved" }
        at_start[next] = model
        model[next] = Tried { origin: model[id].origin }
      }
      :run_two_pairs(pick) if not ids.is_empty() => {
        id = ids[pick % ids.size]
        if model[id].verdict is not none { continue }
        for _ in 0..2 {
          timings = Timings { old_time: 112.0, new_time: 160.0 }
          book.apply(id, :record(model[id].pair_count, :counted([timings]), Clock.now()))
          model[id].pair_count += 1
        }

        if model[id].pair_count == 4 { model[id].verdict = "real" }
      }
      :delete(pick) if not ids.is_empty() => book.delete(ids[pick % ids.size])
      else => {
        _ = book.start(plan_of(10 + next), 1, Clock.now())
        at_start[next] = model
        model[next] = Tried { origin: next }
      }
    }

    for id, entry in book.entries {
      expect lines(entry, book.sequel(id), Draft { position: 0 })
        == modeled_record(id, at_start[id], model)
    }
  }
}
