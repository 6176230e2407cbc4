// Finds the bells that take turns in a place, each time that the order is rung with no calls. The
// row after the first time is `order_end`. Places here count from 0.

import ./change { has_no_bell_twice, max_bells }

// It begins with the place's own bell. Each is followed by the one that has taken its place at the
// end of the order, and the last by the first.
pub spec fn is_cycle(cycle: [u8], order_end: [u8], place: Int) -> Bool {
  cycle.size > 0
    and cycle[0] == place + 1
    and every i, bell in cycle { order_end.get(bell - 1) == (cycle.get(i + 1) else cycle[0]) }
}

pub fn cycle_of(order_end: [u8], place: Int) -> List<u8> {
  proved require has_no_bell_twice(order_end),
    every bell in order_end { 1 <= bell <= order_end.size }
  proved require 0 <= place < order_end.size <= max_bells
  claim is_cycle(result, order_end, place)

  var cycle: List<u8> = [u8(place + 1)]
  loop {
    // No bell has come up twice, so they have to run out.
    invariant cycle.size > 0 and cycle[0] == place + 1 and has_no_bell_twice(cycle)
    invariant every bell in cycle { 1 <= bell <= order_end.size }
    invariant every i in 1..cycle.size { cycle[i] == order_end[cycle[i - 1] - 1] }
    decreases order_end.size + 1 - cycle.size

    proof pigeonhole_in_range(cycle, bell => Int(bell), 1, order_end.size + 1)
    next = order_end[cycle[cycle.size - 1] - 1]
    if next == cycle[0] { return cycle }
    cycle.push(next)
  }
}
