// Skips over plain ringing in one step, however many changes there are. As conductors do, it
// transposes: the same changes move the bells between the same places, whichever bells they are.

import ./change { Row, has_every_bell, has_no_bell_twice, rounds }
import ./cycles { cycle_of, is_cycle }
import ./schedule { Schedule }
import ./tracing { bell_at, bells_differ, is_row, origin_is_a_place, plain_changes, plain_origin }

pub type PlainLeads {
  // The rows of a method's first two leads, so that a whole lead follows each point of the first.
  rows: List<Row>,
  // For each place, the bells that take turns to be there as a lead begins.
  cycles: List<List<u8>>,
  method: ProofOnly<Schedule>,
}
  claim @method.calls.is_empty() and @rows.size == 2 * @method.order.leads[0].size
  claim every number, row in @rows {
    is_row(row, @method, number) and has_every_bell(row, @method.bells)
  }

  claim @cycles.size == @method.bells
  claim every place, cycle in @cycles { is_cycle(cycle, @rows[@method.order.leads[0].size], place) }

pub spec fn PlainLeads.are_of(self, schedule: Schedule) -> Bool {
  @method.bells == schedule.bells and @method.order.leads == schedule.order.leads
}

pub fn PlainLeads.new(method: Schedule) -> PlainLeads {
  proved require method.calls.is_empty()
  claim result.are_of(method)

  var rows: List<Row> = [rounds(method.bells)]
  for number in 0..2 * method.order.leads[0].size - 1 {
    invariant rows.size == number + 1
    invariant every i, row in rows { is_row(row, method, i) and has_every_bell(row, method.bells) }

    rows.push(method.ring(number, rows[number]))
  }

  lead_head = rows[method.order.leads[0].size]
  proof no_bell_is_twice(lead_head, method, method.order.leads[0].size)
  cycles = List.filled_by(method.bells, place => cycle_of(lead_head, place))
  PlainLeads { rows, cycles, method: proof_only(method) }
}

// Returns any row of the plain course, however far off it is.
fn PlainLeads.row_at(self, number: Int) -> Row {
  proved require number >= 0
  claim is_row(result, @method, number)

  lead_size = @rows.size / 2
  (times, at) = (number / lead_size, number % lead_size)
  row = @rows[at].map(bell => {
    cycle = @cycles[bell - 1]
    cycle[times % cycle.size]
  })

  prove every place, bell in @rows[at] {
    row[place] == bell_at(@method.order.leads, @method.calls, number, place)
  } by {
    leads_are_alike(@method, times, at, place)
    bells_take_turns(@method, @rows[lead_size], @cycles[bell - 1], bell - 1, times)
  }

  row
}

// Returns the row that's `count` changes after row `number`, once the calls are over.
pub fn PlainLeads.skip(self, schedule: Schedule, row: [u8], number: Int, count: Int) -> Row {
  proved require @are_of(schedule), is_row(row, schedule, number)
  proved require number >= schedule.end_of_calls(), 0 <= count <= 1 << 56
  claim is_row(result, schedule, number + count)

  at = number % schedule.order.leads[0].size
  proof bells_move_alike(@method, schedule, number, count)
  proof no_bell_is_twice(@rows[at], @method, at)
  if @rows.get(at + count) is some(near) { return transpose(row, @rows[at], near) }
  transpose(row, @rows[at], @row_at(at + count))
}

// Moves the bells of a row just as those of `from` have moved in `to`.
fn transpose(row: [u8], from: [u8], to: [u8]) -> Row {
  proved require has_every_bell(from, row.size), has_no_bell_twice(from)
  proved require to.size == row.size, every bell in to { 1 <= bell <= row.size }
  claim result.size == row.size and every place, bell in to {
    every source in 0..row.size {
      if from[source] == bell { result[place] == row[source] }
    }
  }

  // For each bell, this has the one of `row` that's in the place where it is in `from`.
  var stand_ins = List.filled(row.size, u8(0))
  for place, bell in from { stand_ins[bell - 1] = row[place] }

  to.map(bell => stand_ins[bell - 1])
}

// After the calls, each bell comes from the same place as it would at that point of the first lead.
proof fn bells_move_alike(method: Schedule, schedule: Schedule, number: Int, count: Int) {
  spec leads = schedule.order.leads
  spec at = number % leads[0].size

  require method.order.leads == leads, method.calls.is_empty(), number >= 0, count >= 0
  require every call in schedule.calls { call.end() <= number }

  claim every place in 0..schedule.bells {
    origin = plain_origin(leads, at, count, place)
    0 <= origin < schedule.bells
      and bell_at(leads, method.calls, at + count, place)
        == bell_at(leads, method.calls, at, origin)
      and bell_at(leads, schedule.calls, number + count, place)
        == bell_at(leads, schedule.calls, number, origin)
  } by {
    origin_is_a_place(leads, schedule.bells, at, count, place)
    plain_changes(method, at, 0, count, place)
    plain_changes(schedule, at, number / leads[0].size, count, place)
  }
}

proof fn no_bell_is_twice(row: [u8], schedule: Schedule, number: Int) {
  require number >= 0, is_row(row, schedule, number)
  claim has_no_bell_twice(row)

  prove every a in 0..row.size {
    every b in 0..a { row[a] != row[b] }
  } by {
    bells_differ(schedule, number, a, b)
  }
}

// In each lead, the bell that begins in a place does what that place's own bell did in the first.
proof fn leads_are_alike(method: Schedule, times: Int, count: Int, place: Int) {
  spec leads = method.order.leads
  spec calls = method.calls

  require calls.is_empty(), times >= 0, count >= 0

  claim bell_at(leads, calls, times * leads[0].size + count, place)
    == bell_at(leads, calls, times * leads[0].size, bell_at(leads, calls, count, place) - 1)

  // The same changes lead back to the same place, in the first lead and in this one.
  plain_changes(method, 0, 0, count, place)
  plain_changes(method, 0, times, count, place)
}

proof fn bells_take_turns(method: Schedule, lead_head: [u8], cycle: [u8], place: Int, times: Int) {
  spec leads = method.order.leads

  require method.calls.is_empty(), times >= 0
  require is_row(lead_head, method, leads[0].size), is_cycle(cycle, lead_head, place)

  claim bell_at(leads, method.calls, times * leads[0].size, place) == cycle[times % cycle.size]

  decreases times

  if times > 0 {
    bells_take_turns(method, lead_head, cycle, place, times - 1)
    leads_are_alike(method, 1, (times - 1) * leads[0].size, place)
  }
}
