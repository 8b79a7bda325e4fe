import random
import ./plan { Confidence }

fn timings_of(pairs: [(F64, F64)]) -> List<Seconds> {
  pairs.map(((old_time, new_time)) => Seconds { old_time, new_time })
}

fn noisy_pair(edit rng: random.Rng, slowdown: F64) -> Seconds {
  Seconds {
    old_time: 800.0 * (0.03 * rng.normal()).exp(),
    new_time: 8.0 * (100.0 + slowdown) * (0.03 * rng.normal()).exp(),
  }
}

// The paper's test statistic, written out plainly. It rejects a slowdown once it reaches 1 / risk.
fn evidence_against(slowdown: F64, pairs: [Seconds]) -> F64 {
  errors = pairs.map(it => (it.new_time / it.old_time / (1.0 + slowdown / 100.0)).ln())
  (n, total, squares) = (F64(errors.size), errors.sum(), errors.sum(it => it * it))
  scaled = (n + 0.25) * squares
  (0.25 / (n + 0.25)).sqrt() * (scaled / (scaled - total * total)).pow(n / 2.0)
}

test "five pairs give the figures that a separate program worked out" {
  pairs = timings_of([
    (1000.0, 1100.0), (1020.0, 1090.0), (990.0, 1105.0), (1010.0, 1085.0), (1005.0, 1120.0),
  ])
  found = interval(pairs, Confidence.ninety_five.risk, none) else panic("five pairs are enough")
  expect (found.low.to_fixed(3), found.high.to_fixed(3)) == ("4.244", "14.918")
  expect estimate(pairs)?.to_fixed(3) == "9.451"
}

test "the interval ends just where the t-test starts to reject" (
  seed: u16,
  extra: u8,
  confidence: Confidence,
) {
  var rng = random.new(seed)
  pairs = List.filled_by(5 + Int(extra), _ => noisy_pair(edit rng, 3.0))
  found = interval(pairs, confidence.risk, none) else panic("five pairs are enough")
  for edge in [found.low, found.high] {
    expect evidence_against(edge, pairs).is_near(1.0 / confidence.risk, 1e-6)
  }
}

test "looking after each of 40 pairs misses the truth less often than the confidence allows" {
  (confidence, allowed) =
    each((Confidence.ninety, 100), (Confidence.ninety_five, 50), (Confidence.ninety_nine, 10))
  var rng = random.new(1), misses = 0
  for _ in 0..1000 {
    var pairs = List<Seconds>()
    for _ in 0..40 {
      pairs.push(noisy_pair(edit rng, 2.0))
      if interval(pairs, confidence.risk, none)?.finding(2.0) is not none {
        misses += 1
        break
      }
    }
  }

  // The lower bound would catch an interval that's needlessly wide.
  expect allowed / 10 <= misses <= allowed
}

test "too few pairs rule nothing out" {
  pairs = timings_of([(100.0, 200.0), (100.1, 200.1), (100.2, 200.1), (100.1, 200.3)])
  expect estimate([]) is none
  expect interval(pairs[..3], Confidence.ninety.risk, none) is none
  expect interval(pairs, Confidence.ninety_five.risk, none) is not none
  expect interval(pairs, Confidence.ninety_nine.risk, none) is none
}

test "an interval that touches the threshold decides nothing" {
  expect Interval { low: 2.0, high: 5.0 }.finding(2.0) is none
  expect Interval { low: -1.0, high: 2.0 }.finding(2.0) is none
  expect Interval { low: 2.1, high: 5.0 }.finding(2.0) == :real
  expect Interval { low: 0.5, high: 1.9 }.finding(2.0) == :negligible
}

test "a clock too coarse to see the threshold can't call a slowdown negligible" {
  coarse = timings_of(List.filled(50, (12.0, 12.0)))
  fine = timings_of(List.filled(50, (12.01, 12.01)))
  expect interval(coarse, Confidence.ninety_five.risk, none)?.finding(2.0) is none
  expect interval(fine, Confidence.ninety_five.risk, none)?.finding(2.0) == :negligible
}
