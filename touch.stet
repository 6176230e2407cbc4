// Rings a schedule from rounds until a row comes up for the second time, and judges the result.

part proofs/touch

import ./change { Row, has_every_bell, has_no_jumps, is_rounds, rounds }
import ./counting { all_differ, max_rows, rows_run_out }
import ./order {
  are_alike_for, change_is_in_its_lead, changes_of, changes_stay_alike, leads_come_in_turn,
  plain_change, change_count_of, start_of,
}
import ./schedule { Schedule }
import ./tracing {
  bell_at, changes_match, goes_on_forever, is_never_rounds, is_row, next_row, rows_match,
  rows_stay_together,
}

// Where a row falls. The opening rounds is row 0, and leads and their changes count from 1.
pub data Spot {
  row: Size,
  lead: Int,
  change: Int,
  // This many of the calls, from the first, have taken effect by this row.
  calls_before: Size,
}

// The two appearances of a row that isn't rounds.
pub data Repeat { first: Spot, second: Spot }

pub type Verdict =
  // It returns to rounds with every call made and every lead of every part of the order begun, and
  // no other row repeated.
  | passes
  // A row comes up twice before rounds does.
  | repeats(Repeat)
  // A row comes up twice, and with no calls left, the rows between would be rung forever.
  | never_comes_round(Repeat)
  // Rounds comes up here, with calls still to be made, or leads of the order still to be begun in
  // this part or a later one.
  | rounds_too_soon(Spot)

// The rows run from the opening rounds to the one that settles the verdict.
pub data Touch { rows: List<Row>, verdict: Verdict }

// The rows start in rounds, and each comes from the one before by the change that's due.
pub spec fn follow(rows: [Row], schedule: Schedule) -> Bool {
  rows.size > 0
    and is_rounds(rows[0])
    and (every row in rows { row.size == schedule.bells })
    and every number in 0..rows.size - 1 {
      schedule.goes_between(number, rows[number], rows[number + 1])
    }
}

// Whatever the method and the calls were, real bells could ring these rows.
pub spec fn are_ringable(rows: [Row], bells: Int) -> Bool {
  (every row in rows { has_every_bell(row, bells) })
    and every i in 1..rows.size { has_no_jumps(rows[i - 1], rows[i]) }
}

pub spec fn Spot.is_in(self, schedule: Schedule) -> Bool {
  1 <= @change <= changes_of(schedule.order.leads, @lead - 1).size
    and start_of(schedule.order.leads, @lead - 1) + @change == @row
    and @calls_before <= schedule.calls.size
    and every i, call in schedule.calls { (i < @calls_before) == (call.start < @row) }
}

pub fn ring(schedule: Schedule) -> Touch {
  spec rows = result.rows
  spec last = rows.size - 1
  spec is_every_call_made = every call in schedule.calls { call.start < last }
  spec leads = schedule.order.leads
  spec leads_due = leads.size * schedule.parts.times_through_order()
  spec is_every_lead_begun = every lead in 0..leads_due { start_of(leads, lead) < last }

  claim terminates
  claim rows.size >= 2 and follow(rows, schedule) and are_ringable(rows, schedule.bells)
  claim all_differ(rows[..last])
  claim (result.verdict is :passes)
    == (is_rounds(rows[last]) and is_every_call_made and is_every_lead_begun)

  claim if result.verdict is :rounds_too_soon(spot) {
    is_rounds(rows[last])
      and spot.row == last
      and spot.is_in(schedule)
      and (spot.calls_before < schedule.calls.size or spot.lead < leads_due)
  }

  claim if result.verdict is :repeats(repeat) | :never_comes_round(repeat) {
    0 < repeat.first.row < repeat.second.row
      and repeat.second.row == last
      and rows[repeat.first.row] == rows[last]
      and not is_rounds(rows[last])
      and repeat.first.is_in(schedule)
      and repeat.second.is_in(schedule)
  }

  claim every number, row in rows { is_row(row, schedule, number) }

  // A repeat is put down to a loop just when no call is left, and the rows between go on forever.
  claim if result.verdict is :repeats(repeat) | :never_comes_round(repeat) {
    (result.verdict is :never_comes_round(_))
      == (is_every_call_made and goes_on_forever(schedule, repeat.first.row, last))
  }

  // A band that's told that it would never come round never would.
  claim if result.verdict is :never_comes_round(_) { is_never_rounds(schedule) }

  (rung, first) = ring_until_repeat(schedule)
  prove every number, row in rung { is_row(row, schedule, number) } by {
    rows_are_traced(rung, schedule, number)
  }

  proof loop_has_no_rounds(rung, schedule, first)
  prove (first == 0) == is_rounds(rung[rung.size - 1])

  Touch { verdict: judge(schedule, first, rung.size - 1), rows: rung }
}

// Returns the rows, and where the last of them first appeared.
fn ring_until_repeat(schedule: Schedule) -> (List<Row>, Size) {
  claim follow(result.0, schedule) and are_ringable(result.0, schedule.bells)
  claim all_differ(result.0[..result.0.size - 1])
  claim result.1 < result.0.size - 1 and result.0[result.1] == result.0[result.0.size - 1]

  var rows: List<Row> = [rounds(schedule.bells)], seen = Map<Row, Size>()
  loop {
    // The rows so far are right, and `seen` has all but the newest, each with its one index.
    invariant follow(rows, schedule) and are_ringable(rows, schedule.bells)
    invariant every i in 0..rows.size - 1 { seen.get(rows[i]) == i }
    invariant every row, i in seen { i < rows.size - 1 and rows[i] == row }
    decreases max_rows(schedule.bells) + 1 - rows.size

    proof rows_run_out(rows[..rows.size - 1], schedule.bells)

    last = rows.size - 1
    if seen.get(rows[last]) is some(first) { return (rows, first) }
    seen[rows[last]] = last
    rows.push(schedule.ring(last, rows[last]))
  }
}

// Gives the verdict on a touch whose first repeat is at these two rows.
fn judge(schedule: Schedule, first: Size, second: Size) -> Verdict {
  require first < second
  proved require rows_match(schedule, first, second)
  claim (result is :passes)
    == (first == 0
      and (every call in schedule.calls { call.start < second })
      and every lead in 0..schedule.leads_due() { start_of(schedule.order.leads, lead) < second })

  claim (result is :never_comes_round(_))
    == (first > 0
      and (every call in schedule.calls { call.start < second })
      and goes_on_forever(schedule, first, second))

  end = locate(schedule, second)
  if first == 0 {
    proof leads_are_begun(schedule, end)
    is_done = end.calls_before == schedule.calls.size and end.lead >= schedule.leads_due()
    return if is_done { :passes } else { :rounds_too_soon(end) }
  }

  repeat = Repeat { first: locate(schedule, first), second: end }
  is_endless = end.calls_before == schedule.calls.size and is_loop(schedule, first, second)
  if is_endless { :never_comes_round(repeat) } else { :repeats(repeat) }
}

// Whether the same changes follow both appearances of a row, for good. They can even if one is
// inside a call, since Grandsire's bob ends with the method's own change.
fn is_loop(schedule: Schedule, first: Size, second: Size) -> Bool {
  proved require first < second, rows_match(schedule, first, second)
  claim result == goes_on_forever(schedule, first, second)

  count = max(schedule.end_of_calls() - first, 0)
  for later in 0..count {
    // The rows after the two appearances have kept together so far.
    invariant rows_match(schedule, first + later, second + later)

    proof rows_stay_together(schedule, first + later, second + later)
    if schedule.change_at(first + later) != schedule.change_at(second + later) { return false }
  }

  // Once the calls are over, each time through the order is like the one before.
  proof loop_keeps_to_the_order(schedule, first, second, count)
  if not schedule.order.goes_on_alike(first + count, second + count) { return false }

  prove every later: i128 {
    if later >= 0 { rows_match(schedule, first + later, second + later) }
  } by {
    rows_go_round(schedule, first, second, count, later)
  }

  true
}

pub fn locate(schedule: Schedule, row: Size) -> Spot {
  require row > 0
  claim result.row == row and result.is_in(schedule)

  (lead, offset) = schedule.order.find(row - 1)
  Spot { row, lead: lead + 1, change: offset + 1, calls_before: schedule.calls_before(row) }
}
