// Lemmas for the claims in proved.stet.

part of proved

// They differ at most in what the calls and their positions are named.
spec fn are_alike(a: Schedule, b: Schedule) -> Bool {
  a.bells == b.bells
    and a.order.leads == b.order.leads
    and a.calls.size == b.calls.size
    and every i, call in a.calls {
      call.start == b.calls[i].start and call.changes == b.calls[i].changes
    }
}

proof fn same_bell(a: Schedule, b: Schedule, number: Int, place: Int) {
  require are_alike(a, b)
  claim bell_at(a.order.leads, a.calls, number, place)
    == bell_at(b.order.leads, b.calls, number, place)
  decreases max(number, 0)

  if number > 0 {
    same_bell(a, b, number - 1, source_at(a.order.leads, a.calls, number - 1, place))
  }
}

proof fn last_row_is_a_repeat(schedule: Schedule) {
  spec rows = ring(schedule).rows
  claim any first in 0..rows.size - 1 { rows[first] == rows[rows.size - 1] }
}

proof fn same_rows(a: Schedule, b: Schedule) {
  require are_alike(a, b)
  claim ring(a).rows == ring(b).rows

  prove every number in 0..min(ring(a).rows.size, ring(b).rows.size) {
    ring(a).rows[number] == ring(b).rows[number]
  } by {
    prove every place in 0..a.bells {
      ring(a).rows[number][place] == ring(b).rows[number][place]
    } by {
      same_bell(a, b, number, place)
    }
  }

  last_row_is_a_repeat(a)
  last_row_is_a_repeat(b)
}

proof fn same_loops(a: Schedule, b: Schedule, first: Int, second: Int) {
  require are_alike(a, b)
  claim goes_on_forever(a, first, second) == goes_on_forever(b, first, second)

  prove every later: Int {
    rows_match(a, first + later, second + later) == rows_match(b, first + later, second + later)
  } by {
    prove every place in 0..a.bells {
      bell_at(a.order.leads, a.calls, first + later, place)
          == bell_at(b.order.leads, b.calls, first + later, place)
        and bell_at(a.order.leads, a.calls, second + later, place)
          == bell_at(b.order.leads, b.calls, second + later, place)
    } by {
      // The two bands agree on the rows after each appearance.
      same_bell(a, b, first + later, place)
      same_bell(a, b, second + later, place)
    }
  }
}

proof fn same_spot(a: Schedule, b: Schedule, in_a: Spot, in_b: Spot) {
  require are_alike(a, b), in_a.is_in(a), in_b.is_in(b), in_a.row == in_b.row
  claim in_a == in_b

  fewer = min(in_a.calls_before, in_b.calls_before)
  if fewer < a.calls.size { prove a.calls[fewer].start == b.calls[fewer].start }
}

proof fn same_verdict(a: Schedule, b: Schedule) {
  require are_alike(a, b), ring(a).rows == ring(b).rows
  claim ring(a).verdict == ring(b).verdict

  last = ring(a).rows.size - 1
  if ring(a).verdict is :rounds_too_soon(x) and ring(b).verdict is :rounds_too_soon(y) {
    same_spot(a, b, x, y)
  }

  if ring(a).verdict is :repeats(x) | :never_comes_round(x)
      and ring(b).verdict is :repeats(y) | :never_comes_round(y) {
    same_spot(a, b, x.first, y.first)
    same_spot(a, b, x.second, y.second)
    same_loops(a, b, x.first.row, last)
  }
}
