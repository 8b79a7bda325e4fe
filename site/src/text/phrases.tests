test "a list of pairs skips those that weren't compared" {
  expect pairs_at([4]) == "pair 5" and pairs_at([0, 2]) == "pairs 1 and 3"
  expect pairs_at([0, 1, 2, 4, 5, 7, 8, 9]) == "pairs 1 to 3, 5, 6 and 8 to 10"
}

test "a span of pairs is worded as the list of them is" {
  (from, count) = (each(0, 4), each(1..=4))
  expect pairs_between(from, from + count) == pairs_at(List.filled_by(count, at => from + at))
}
