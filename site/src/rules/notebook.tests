import json
import ./pair { Timings }
import ./samples { plan_of }

test "a revised plan starts an empty trial, which remembers each earlier attempt" {
  var notebook = Notebook()
  first = notebook.start(plan_of(10), 1, Clock.now())
  notebook.apply(
    first,
    :record(0, :counted([Timings { old_time: 9.0, new_time: 9.5 }]), Clock.now()),
  )
  second = notebook.revise(first, plan_of(20), 2, Clock.now())
  expect notebook.entries[first].trial.plan.runs == 10
  expect notebook.entries[first].trial.status() == :ended(:unresolved)

  notebook.delete(first)
  third = notebook.revise(second, plan_of(30), 3, Clock.now())
  expect notebook.entries.keys() == [2, 3]
  expect notebook.entries[third].earlier.map(it => (it.id, Int(it.plan.runs), it.pair_count))
    == [(1, 10, 1), (2, 20, 0)]
}

test "a deleted trial takes no more steps, and its id isn't used again" {
  var notebook = Notebook()
  id = notebook.start(plan_of(10), 1, Clock.now())
  notebook.delete(id)
  expect notebook.start(plan_of(10), 1, Clock.now()) != id
  expect notebook.apply(id, :stop("Too late")) fails Refused {}
  expect notebook.revise(id, plan_of(20), 1, Clock.now()) fails Refused {}
}

test "deleting the last trial of a series leaves nothing of it in the browser" {
  var notebook = Notebook()
  first = notebook.start(plan_of(10), 1, Clock.now())
  second = notebook.revise(first, plan_of(20), 2, Clock.now())
  notebook.delete(second)
  expect json.encode(notebook).contains(`"runs":20`)
  notebook.delete(first)
  expect not json.encode(notebook).contains(`"runs"`)
}

test "a later trial that an older release deleted is listed once, from those that remember it" {
  var notebook = Notebook()
  for _ in 0..2 { _ = notebook.start(plan_of(10), 1, Clock.now()) }
  for id in [1, 2, 3, 4, 5] { _ = notebook.revise(id, plan_of(10), 1, Clock.now()) }
  for id in [3, 4] { notebook.delete(id) }
  older = json.decode<Notebook>(json.encode(notebook).replace(`"deleted"`, `"unknown"`))
  expect older.sequel(1).later.map(it => it.id) == [3, 5, 7]
  expect older.sequel(2).later.map(it => it.id) == [4, 6]
}

type Move = start | revise(u8) | delete(u8)

// The whole notebook is checked after each move, so the time grows with the cube of their number.
type Moves = List<Move> where it.size <= 100

test "a trial lists just those before it in its series, however they're revised and deleted" (
  moves: Moves,
) {
  // The model has the first trial that each trial came from, and never forgets one.
  var notebook = Notebook(), origins = Map<Int, Int>()
  for move in moves {
    ids = notebook.entries.keys()
    match move {
      :revise(pick) if not ids.is_empty() => {
        revised = ids[pick % ids.size]
        id = notebook.revise(revised, plan_of(10), 1, Clock.now())
        origins[id] = origins[revised]
      }
      :delete(pick) if not ids.is_empty() => notebook.delete(ids[pick % ids.size])
      else => {
        id = notebook.start(plan_of(10), 1, Clock.now())
        origins[id] = id
      }
    }

    expect json.try_decode<Notebook>(json.encode(notebook)) == notebook
    for id, entry in notebook.entries {
      expect entry.earlier.map(it => it.id).sorted()
        == origins.keys().filter(other => other < id and origins[other] == origins[id])
    }
  }
}
