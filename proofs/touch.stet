// Lemmas for the claims in touch.stet.

part of touch

proof fn rows_are_traced(rows: [Row], schedule: Schedule, number: Size) {
  require follow(rows, schedule), number < rows.size
  claim is_row(rows[number], schedule, number)
  decreases number

  if number > 0 {
    rows_are_traced(rows, schedule, number - 1)
    next_row(schedule, number - 1, rows[number - 1], rows[number])
  }
}

spec fn same_changes_follow(schedule: Schedule, first: Int, second: Int, count: Int) -> Bool {
  every later in 0..count { changes_match(schedule, first + later, second + later) }
}

// If the same changes follow a row's two appearances until the calls are over, and then all the way
// through the order, they always do.
proof fn rows_go_round(schedule: Schedule, first: Int, second: Int, count: Int, later: Int) {
  spec leads = schedule.order.leads

  require 0 <= first <= second, later >= 0, count >= 0
  require every call in schedule.calls { call.end() <= first + count }
  require rows_match(schedule, first, second), same_changes_follow(schedule, first, second, count)
  require are_alike_for(leads, first + count, second + count, change_count_of(leads))

  claim rows_match(schedule, first + later, second + later)
  claim changes_match(schedule, first + later, second + later)

  decreases later

  if later > 0 { rows_go_round(schedule, first, second, count, later - 1) }

  if later >= count {
    changes_stay_alike(schedule.order, first + count, second + count, later - count)
  }
}

proof fn same_plain_change(schedule: Schedule, a: Int, b: Int) {
  spec leads = schedule.order.leads

  require 0 <= a <= b,
    changes_match(schedule, a, b),
    every call in schedule.calls { call.end() <= a }

  claim plain_change(leads, a) == plain_change(leads, b)

  // Both points have a change, so it's the same one if it moves the bells alike.
  change_is_in_its_lead(schedule.order, a)
  change_is_in_its_lead(schedule.order, b)
}

// Any difference in the plain changes would take the band out of the loop.
proof fn loop_keeps_to_the_order(schedule: Schedule, first: Size, second: Size, count: Int) {
  spec leads = schedule.order.leads

  require first <= second, 0 <= count <= Int.max_value()
  require every call in schedule.calls { call.end() <= first + count }

  claim if goes_on_forever(schedule, first, second) {
    are_alike_for(leads, first + count, second + count, change_count_of(leads))
  }

  leads_come_in_turn(schedule.order, 0, leads.size)
  if goes_on_forever(schedule, first, second) {
    prove every later in 0..change_count_of(leads) {
      plain_change(leads, first + count + later) == plain_change(leads, second + count + later)
    } by {
      rows_stay_together(schedule, first + count + later, second + count + later)
      same_plain_change(schedule, first + count + later, second + count + later)
    }
  }
}

proof fn leads_are_begun(schedule: Schedule, spot: Spot) {
  spec leads = schedule.order.leads
  spec due = schedule.leads_due()

  require spot.is_in(schedule)

  claim (every lead in 0..due { start_of(leads, lead) < spot.row }) == (spot.lead >= due)
}

// The last row is this earlier one again, and the rows between go on forever.
spec fn is_loop_from(rows: [Row], schedule: Schedule, first: Int) -> Bool {
  0 < first < rows.size - 1 and goes_on_forever(schedule, first, rows.size - 1)
}

proof fn loop_has_no_rounds(rows: [Row], schedule: Schedule, first: Int) {
  require follow(rows, schedule), all_differ(rows[..rows.size - 1])
  require every number, row in rows { is_row(row, schedule, number) }
  claim if is_loop_from(rows, schedule, first) { is_never_rounds(schedule) }

  if is_loop_from(rows, schedule, first) {
    prove every number: Int {
      if number > 0 {
        any place in 0..schedule.bells {
          bell_at(schedule.order.leads, schedule.calls, number, place) != place + 1
        }
      }
    } by {
      row_is_not_rounds(rows, schedule, first, number)
    }
  }
}

// Each row after the last is the same as an earlier one.
proof fn row_is_not_rounds(rows: [Row], schedule: Schedule, first: Int, number: Int) {
  require follow(rows, schedule), all_differ(rows[..rows.size - 1])
  require every i, row in rows { is_row(row, schedule, i) }
  require is_loop_from(rows, schedule, first), 0 < number <= Int.max_value()
  claim any place in 0..schedule.bells {
    bell_at(schedule.order.leads, schedule.calls, number, place) != place + 1
  }

  decreases number

  last = rows.size - 1
  if number < last {
    // Rounds is row 0, and no row before the last is a repeat.
    prove rows[number] != rows[0] and is_row(rows[number], schedule, number)
  } else {
    row_is_not_rounds(rows, schedule, first, first + number - last)
  }
}
