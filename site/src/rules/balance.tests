import ./pair { Timings }

const timings = Timings { old_time: 100.0, new_time: 101.0 }

fn counted(order: Order) -> Pair {
  Pair { order, outcome: :counted([timings]), recorded_at: Clock.now() }
}

test "every second pair evens the orders up, however the coin falls" (tosses: List<Order>) {
  var pairs = List<Pair>()
  for toss in tosses {
    order = next_order(pairs, toss)
    if pairs.size % 2 == 0 { expect order == toss } else { expect order != pairs.last()?.order }
    pairs.push(counted(order))
    expect is_balanced(pairs)
  }
}

test "an excluded pair's order is made up for" {
  excluded = Pair { ..counted(:new_first), outcome: :excluded([timings], "A backup ran", 4) }
  pairs = [counted(:old_first), excluded, excluded, counted(:old_first)]
  expect not is_balanced(pairs)
  expect next_order(pairs, :old_first) == :new_first
}
