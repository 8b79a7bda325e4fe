// A timing can't be edited once it's recorded, so a likely slip is queried first.
import ./pair { Pair, Timings }

// The measures that have a likely slip. Each goes by its own timings in the pairs that count.
pub fn suspects(entered: [Timings], pairs: [Pair]) -> List<Size> {
  var found = List<Size>()
  for measure, timings in entered {
    if is_suspect(timings, pair.counted(pairs, measure)) { found.push(measure) }
  }

  found
}

// Each build is compared with its own last timing. The first pair has only itself to go by.
fn is_suspect(entered: Timings, earlier: [Timings]) -> Bool {
  last = earlier.last() else return are_far_apart(entered.old_time, entered.new_time)
  are_far_apart(entered.old_time, last.old_time) or are_far_apart(entered.new_time, last.new_time)
}

fn are_far_apart(a: F64, b: F64) -> Bool { max(a, b) > 2.0 * min(a, b) }

test "a build that's always three times slower is queried only once" {
  tripled = Timings { old_time: 100.0, new_time: 300.0 }
  expect is_suspect(tripled, []) and not is_suspect(tripled, [tripled])
  expect is_suspect(Timings { ..tripled, old_time: 10.0 }, [tripled])
  expect is_suspect(Timings { ..tripled, new_time: 3000.0 }, [tripled])
}
