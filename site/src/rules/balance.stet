// Whichever build runs second may gain from a warm cache or lose to a hot chip. So among the pairs
// that count, each build goes first equally often.
import ./pair { Order, Pair }

pub fn count_in_order(pairs: [Pair], order: Order) -> Int {
  pairs.count(it => it.is_counted() and it.order == order)
}

// How many more of the counted pairs began with the old build than with the new.
pub fn lean(pairs: [Pair]) -> Int {
  count_in_order(pairs, :old_first) - count_in_order(pairs, :new_first)
}

pub fn is_balanced(pairs: [Pair]) -> Bool {
  spec old_first = pairs.count(it => it is Pair { order: :old_first, outcome: :counted(_), .. })
  spec new_first = pairs.count(it => it is Pair { order: :new_first, outcome: :counted(_), .. })
  claim result == (old_first <= new_first + 1 and new_first <= old_first + 1)

  -1 <= lean(pairs) <= 1
}

// The order that's behind goes next, which also makes up for exclusions. A tie goes to `toss`, so
// that the schedule can't fall in step with something else on the machine.
pub fn next_order(pairs: [Pair], toss: Order) -> Order {
  claim every other: Order {
    count_in_order(pairs, result) <= count_in_order(pairs, other)
  }

  old_lead = lean(pairs)
  if old_lead > 0 { :new_first } else if old_lead < 0 { :old_first } else { toss }
}
