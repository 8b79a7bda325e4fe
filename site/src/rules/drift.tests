import codec
import random
import sha256
import ./pair { Pair, Timings }

fn pair_of(old_time: F64, new_time: F64) -> Pair {
  Pair {
    order: :old_first,
    outcome: :counted([Timings { old_time, new_time }]),
    recorded_at: Clock.now(),
  }
}

fn find_in(pairs: [Pair], since: Size) -> Drift? {
  find(pair.timelines(pairs, 1, :milliseconds), since)
}

fn at_levels(levels: [F64]) -> List<Pair> { levels.map(it => pair_of(it, it)) }

test "slow early pairs look like warm-up" {
  found = find_in(at_levels([120.0, 120.0, 100.0, 101.0, 99.0]), 0)
  expect found is some(Drift { cause: :warm_up, from: 0, until: 2, .. })
  expect found?.percent.to_fixed(1) == "20.0"
}

test "one cold run is enough to ask about warm-up" {
  pairs = [pair_of(130.0, 101.0), pair_of(100.0, 102.0), pair_of(101.0, 99.0), pair_of(99.0, 100.0)]
  expect find_in(pairs, 0) is some(Drift { cause: :warm_up, from: 0, until: 1, .. })
}

test "two slow late pairs look like heat, but one doesn't" {
  pairs = at_levels([100.0, 101.0, 99.0, 110.0, 111.0])
  expect find_in(pairs[..4], 0) is none
  expect find_in(pairs, 0) is some(Drift { cause: :heat, from: 3, until: 5, .. })
}

test "a slow climb is noticed" {
  expect find_in(at_levels(List.filled_by(8, i => 100.0 + F64(i))), 0)?.cause == :heat
}

test "a change of under 2% isn't worth a question" {
  expect find_in(at_levels([100.0, 100.0, 100.0, 101.0, 101.0]), 0) is none
}

test "pairs that are excluded, or were already asked about, are left out" {
  var pairs = at_levels([130.0, 100.0, 101.0, 99.0, 100.0])
  expect find_in(pairs, 0) is not none and find_in(pairs, 1) is none
  pairs[0].outcome = :excluded([Timings { old_time: 130.0, new_time: 130.0 }], "Cold", 5)
  expect find_in(pairs, 0) is none
}

test "a steady machine is seldom questioned, however much slower the new build is" {
  var rng = random.new(2), questioned = 0
  for _ in 0..200 {
    pairs = List.filled_by(20, _ => pair_of(100.0 + 3.0 * rng.normal(), 150.0 + 4.5 * rng.normal()))
    if any size in 0..=20 { find_in(pairs[..size], 0) is not none } { questioned += 1 }
  }

  expect questioned <= 16
}

test "a machine that stays hot is asked about its new pairs alone" {
  var pairs = at_levels([100.0, 101.0, 99.0, 120.0, 120.0, 121.0, 119.0])
  for at in 3..5 {
    pairs[at].outcome = :excluded([Timings { old_time: 120.0, new_time: 120.0 }], "Hot", 5)
  }

  expect find_in(pairs, 0) is some(Drift { cause: :heat, from: 5, until: 7, .. })
}

// A saved trial can score exactly the cutoff, so even a tidier formula for the score could change
// its verdict. If this fails, keep the digest, as saved_verdicts.tests explains.
test "a drift's score is what it always was, to the last bit" {
  var rng = random.new(3), scores = List<Text>()
  for _ in 0..500 {
    [slow, steady] = [15, 12].map(usual => List.filled_by(3 + rng.below(20), _ => Seconds {
      old_time: F64(usual + rng.below(3)) / 10.0,
      new_time: F64(usual + rng.below(3)) / 10.0,
    })) else panic("there are two")

    shift = shift_between(slow, steady, :heat) else panic("the slow pairs are over 2% slower")
    scores.push("{shift.score}")
  }

  expect codec.hex(sha256.sha256(scores.join("\n"))[..8]) == "79107b87d9f4e6b2"
}
