import json { Json }
import random
import ./notebook { Kept, Notebook, Step, Taker }
import ./pair { Pair, Reading, Timings }
import ./plan { Confidence, Runs }
import ./samples { just_short, paint, paint_and_load, plan_of, plan_with, trial_of }
import ./trial { Refused }

test "timings are offered once there's a pair, and until they're called real or negligible" {
  var failed = trial_of([[]])
  failed.record(0, :failed([Reading { old_time: none, new_time: none }], "Crashed"), Clock.now())
  expect [failed, trial_of([samples.cold_start]), trial_of([samples.noisy], plan: plan_of(10))].all(
    is_offered
  )

  refused = trial_of([each(samples.noisy[..0], samples.slower[..], samples.unchanged[..])])
  expect not is_offered(refused)
  expect refused.carried_on(plan_of(100), 1, Clock.now()) fails Refused {}
}

test "only the title and the budget can change, and the budget needs room for a pair" {
  was = Plan { ..plan_of(10), tick: 1.0 }
  now = Plan { ..was, title: "Another", runs: 12 }
  cases: List<(Plan, List<Obstacle>)> = [
    (now, []),
    (Plan { ..now, runs: 11 }, [:budget]),
    (Plan { ..now, runs: 10, unit: :seconds }, [:budget, :unit]),
    (Plan { ..now, measures: [Measure { threshold: 2.01 }] }, [:threshold]),
    (Plan { ..now, measures: [Measure { threshold: 1.99 }] }, [:threshold]),
    (Plan { ..now, measures: paint_and_load().measures }, [:measures]),
    (Plan { ..now, confidence: :ninety }, [:confidence]),
    (Plan { ..now, confidence: :ninety_nine }, [:confidence]),
    (Plan { ..now, tick: none }, [:tick]),
    (Plan { ..now, tick: 16.0 }, [:tick]),
  ]

  for (plan, expected) in cases {
    expect obstacles(trial_of([just_short[..5]], plan: was), plan) == expected
  }
}

test "measures can't be added, renamed, dropped or moved, but a name's case can change" {
  trial = trial_of([paint, just_short], plan: paint_and_load())
  for plan in [
    plan_with([("Paint", 5.0), ("Load", 2.0), ("Script", 2.0)]),
    plan_with([("Paint", 5.0), ("Loaded", 2.0)]),
    plan_with([("Load", 2.0), ("Paint", 5.0)]),
    plan_with([("Load", 5.0), ("Paint", 2.0)]),
    Plan { ..plan_of(40), measures: [Measure { threshold: 5.0 }] },
  ] {
    expect obstacles(trial, plan) == [:measures]
  }

  expect obstacles(trial, plan_with([("Paint", 5.0), ("Load", 3.0)])) == [:threshold]
  expect obstacles(trial, plan_with([("PAINT", 5.0), ("load", 2.0)])).is_empty()
}

test "the order that a half-run pair was asked for in stays behind" {
  var trial = trial_of([samples.noisy[..3]])
  asked = trial.next_order()
  for at in 0..3 {
    if trial.pairs[at].order != asked { trial.exclude(at, "A backup ran") }
  }

  expect trial.next_order() == asked
  expect trial.carried_on(plan_of(40), 1, Clock.now()).next_order() != asked
}

test "timings from under the earlier rule are judged as they would be in a trial begun today" {
  pairs = each(List.filled(3, (1200.0, 1200.0)), samples.borderline_drift)
  var earlier = samples.earlier_trial(plan_of(40), 1)
  samples.record_each(edit earlier, [pairs])
  var kept = earlier.carried_on(plan_of(40), 1, Clock.now())
  samples.record_each(edit kept, [[(1200.0, 1200.0)]])
  fresh = trial_of([pairs + [(1200.0, 1200.0)]])
  expect (kept.status(), kept.interval(0)) == (fresh.status(), fresh.interval(0))
}

fn draw_step(trial: Trial, edit rng: random.Rng) -> Step {
  at = rng.below(trial.pairs.size + 1)
  if trial.status() is :asking(asked) { return :answer(asked, rng.below(2) == 0) }
  if rng.below(6) == 0 and trial.pairs.get(at)?.is_counted() == true {
    return :exclude(at, "A backup ran")
  }

  usual = if trial.pairs.size % 9 < 7 { 1000.0 } else { 1200.0 }
  (old_time, new_time) = (usual + 15.0 * rng.normal(), 1.02 * usual + 15.0 * rng.normal())
  if rng.below(8) == 0 {
    return :record(
      trial.pairs.size,
      :failed([Reading { old_time, new_time }], "Crashed"),
      Clock.now(),
    )
  }

  :record(trial.pairs.size, :counted([Timings { old_time, new_time }]), Clock.now())
}

test "a trial that goes on again and again is just like one that had the whole budget" (
  seed: u32,
  confidence: Confidence,
) {
  var rng = random.new(seed), book = Notebook()
  whole = book.start(Plan { ..plan_of(60), confidence }, seed, Clock.now())
  var id = book.start(Plan { ..plan_of(10), confidence }, seed, Clock.now())
  while not book.entries[whole].trial.has_ended() {
    was = copy book.entries[id].trial
    if was.pairs_left() == 0 and was.pairs.size < 30 {
      runs: Runs = min(60, 2 * was.pairs.size + 2 + rng.below(9))
      from = copy id
      id = book.revise(from, Plan { ..was.plan, runs }, seed, Clock.now(), keeps_timings: true)
      expect book.entries[id].kept.map(it => (it.from, it.pair_count)) == (from, was.pairs.size)
      if rng.below(2) == 0 { book.delete(from) }
    }

    step = draw_step(book.entries[whole].trial, edit rng)
    book.apply(whole, step)
    book.apply(id, step)
    expect json.try_decode<Notebook>(json.encode(book)) == book
  }

  (kept, model) = (book.entries[id].trial, book.entries[whole].trial)
  expect (kept.pairs, kept.answers, kept.status()) == (model.pairs, model.answers, model.status())
}

type Move = keep(u8) | start_over(u8) | run_pair(u8) | exclude(u8, u8) | delete(u8)
type Moves = List<Move> where it.size <= 40

test "keeping leaves behind nothing that any trial added, and is refused only for a later trial" (
  moves: Moves,
) {
  // The model has the pairs of every trial that there has been. No two pairs have the same timings.
  var book = Notebook(), model = Map<Int, List<Pair>>()
  _ = book.start(plan_of(100), 1, Clock.now())
  for at, move in [Move.run_pair(0)] + moves {
    :keep(pick) | :start_over(pick) | :run_pair(pick) | :exclude(pick, _) | :delete(pick) = move
    if book.entries.is_empty() { return }
    id = book.entries.keys()[pick % book.entries.size]
    was = copy book.entries[id].trial
    match move {
      :keep(_) if not was.pairs.is_empty() and was.status() is not :ended(:real | :negligible) => {
        sharers =
          model.keys().filter(it => model[it].first()?.timings(0) == was.pairs[0].timings(0))
        new_id = book.revise(id, was.plan, 1, Clock.now(), keeps_timings: true) catch _ {
          expect sharers.any(it => it > id)
          continue
        }

        kept = book.entries[new_id].trial.pairs
        for other in sharers {
          expect model[other].all(
            pair => kept.any(
              it => it.timings(0) == pair.timings(0) and (pair.is_counted() or not it.is_counted())
            )
          )
        }
      }
      :start_over(_) => _ = book.revise(id, was.plan, 1, Clock.now())
      :run_pair(_) if was.status() is :running => {
        timings = Timings { old_time: F64(1000 + at), new_time: F64(1100 - at) }
        book.apply(id, :record(was.pairs.size, :counted([timings]), Clock.now()))
      }
      :exclude(_, place) => book.apply(id, :exclude(place % 3, "The wrong build")) catch _ {}
      :delete(_) => book.delete(id)
      else => {}
    }

    book = json.decode<Notebook>(json.encode(book))
    for other, entry in book.entries { model[other] = entry.trial.pairs }
  }
}

test "a refusal to keep the timings leaves the old trial running" {
  var book = Notebook()
  id = book.start(plan_of(10), 1, Clock.now())
  book.apply(id, :record(0, :counted([Timings { old_time: 9.0, new_time: 9.5 }]), Clock.now()))
  before = copy book
  in_seconds = Plan { ..plan_of(20), unit: :seconds }
  expect book.revise(id, in_seconds, 2, Clock.now(), keeps_timings: true) fails Refused {}
  expect book == before
}

// As the first release that could keep timings saved it, after the trial that it came from was
// deleted.
const saved: [u8] = embed "../golden/kept.json"

// What an older release needs of an entry.
data OlderEntry is Json { trial: Trial }
data OlderNotebook is Json { entries: Map<Int, OlderEntry> }

test "a saved trial that kept its timings can't be read without saying so, even by an older release" {
  text = saved.utf8_lossy()
  var book = json.decode<Notebook>(text)
  expect book.entries[2].kept == Kept { from: 1, pair_count: 5, origin: 1 }
  expect book.entries[2].trial.pairs.size == 6
    and book.entries[2].trial.status() == :ended(:negligible)
  expect json.try_decode<Notebook>(text.replace(`"kept"`, `"unknown"`)) is none
  expect json.try_decode<Notebook>(
    text.replace(`"pair_count":5,"origin"`, `"pair_count":7,"origin"`)
  ) is none
  expect json.try_decode<OlderNotebook>(json.encode(book)) is none

  _ = book.revise(2, plan_of(20), 3, Clock.now())
  book.delete(2)
  expect json.try_decode<OlderNotebook>(json.encode(book)) is not none
}

// The trial that kept trial 1's timings is saved twice, as an older release could have done.
fn forked() -> Notebook {
  var book = Notebook()
  _ = book.start(plan_of(20), 1, Clock.now())
  book.apply(1, :record(0, :counted([Timings { old_time: 9.0, new_time: 9.5 }]), Clock.now()))
  _ = book.revise(1, plan_of(20), 2, Clock.now(), keeps_timings: true)
  twin = json.encode(book.entries[2])
  json.decode<Notebook>(
    json.encode(book).replace(`],"next_id":3`, `,[3,` + twin + `]],"next_id":4`)
  )
}

test "trials that already shared pairs can each go on, but the one that they came from can't" {
  var book = forked()
  expect book.revise(1, plan_of(20), 1, Clock.now(), keeps_timings: true) fails Refused {}
  for id in [2, 3] {
    _ = book.revise(id, plan_of(20), 1, Clock.now(), keeps_timings: true)
  }

  expect book.entries.keys().map(id => book.taker(id)?.id) == [2, 4, 5, none, none]
}

test "timings whose taker an older release deleted are still taken, if a later trial has them" {
  var book = forked()
  _ = book.revise(3, plan_of(20), 1, Clock.now(), keeps_timings: true)
  for id in [2, 3] { book.delete(id) }
  book =
    json.decode<Notebook>(json.encode(book).replace(`,"kept":{"from":1`, `,"unknown":{"from":1`))
  expect book.taker(1) == Taker { id: 4, is_deleted: false }
  book.delete(4)
  expect book.taker(1) == Taker { id: 4, is_deleted: true }
}
