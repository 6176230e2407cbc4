// Skips over plain ringing in one step, however many changes there are. As conductors do, it
// transposes: the same changes move the bells between the same places, whichever bells they are.

import ./change { Row, has_every_bell, rounds }
import ./schedule { Schedule }
import ./tracing { bell_at, bells_differ, is_row, origin_is_a_place, plain_changes, plain_origin }

// The rows of a method's first two leads, so that a whole lead follows each point of the first.
pub type PlainLeads { rows: List<Row>, method: ProofOnly<Schedule> }
  claim @method.calls.is_empty() and @rows.size == 2 * @method.lead.size
  claim every number, row in @rows {
    is_row(row, @method, number) and has_every_bell(row, @method.bells)
  }

pub spec fn PlainLeads.are_of(self, schedule: Schedule) -> Bool {
  @method.bells == schedule.bells and @method.lead == schedule.lead
}

pub fn PlainLeads.new(method: Schedule) -> PlainLeads {
  proved require method.calls.is_empty()
  claim result.are_of(method)

  var rows: List<Row> = [rounds(method.bells)]
  for number in 0..2 * method.lead.size - 1 {
    invariant rows.size == number + 1
    invariant every i, row in rows { is_row(row, method, i) and has_every_bell(row, method.bells) }

    rows.push(method.ring(number, rows[number]))
  }

  PlainLeads { rows, method: proof_only(method) }
}

// Returns the row that's `count` changes after row `number`, once the calls are over.
pub fn PlainLeads.skip(self, schedule: Schedule, row: [u8], number: Int, count: Int) -> Row {
  proved require @are_of(schedule), is_row(row, schedule, number)
  proved require number >= schedule.end_of_calls(), 0 <= count <= schedule.lead.size
  claim is_row(result, schedule, number + count)

  at = number % schedule.lead.size
  proof bells_move_alike(@method, schedule, number, count)
  prove every a in 0..schedule.bells {
    every b in 0..a { @rows[at][a] != @rows[at][b] }
  } by {
    bells_differ(@method, at, a, b)
  }

  transpose(row, @rows[at], @rows[at + count])
}

// Moves the bells of a row just as those of `from` have moved in `to`.
fn transpose(row: [u8], from: [u8], to: [u8]) -> Row {
  proved require has_every_bell(from, row.size), has_every_bell(to, row.size)
  proved require every a in 0..from.size {
    every b in 0..a { from[a] != from[b] }
  }

  claim result.size == row.size and every place, bell in to {
    every source in 0..row.size {
      if from[source] == bell { result[place] == row[source] }
    }
  }

  // For each bell, this has the one of `row` that's in the place where it is in `from`.
  var stand_ins = List.filled(row.size, u8(0))
  for place, bell in from { stand_ins[bell - 1] = row[place] }

  to.map(bell => stand_ins[bell - 1])
}

// After the calls, each bell comes from the same place as it would at that point of the first lead.
proof fn bells_move_alike(method: Schedule, schedule: Schedule, number: Int, count: Int) {
  spec lead = schedule.lead
  spec at = number % lead.size

  require method.lead == lead, method.calls.is_empty(), number >= 0, count >= 0
  require every call in schedule.calls { call.end() <= number }

  claim every place in 0..schedule.bells {
    origin = plain_origin(lead, at, count, place)
    0 <= origin < schedule.bells
      and bell_at(lead, method.calls, at + count, place) == bell_at(lead, method.calls, at, origin)
      and bell_at(lead, schedule.calls, number + count, place)
        == bell_at(lead, schedule.calls, number, origin)
  } by {
    origin_is_a_place(lead, schedule.bells, at, count, place)
    plain_changes(method, at, 0, count, place)
    plain_changes(schedule, at, number / lead.size, count, place)
  }
}
