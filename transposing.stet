// Skips over plain ringing in one step, however many changes there are. As conductors do, it
// transposes: the same changes move the bells between the same places, whichever bells they are.

part proofs/transposing

import ./change { Change, Row, Stage, all_fit, has_no_bell_twice, rounds }
import ./cycles { cycle_of, is_cycle }
import ./order { Order, changes_of, lead_has_its_changes, leads_repeat, change_count_of, start_of }
import ./schedule { Schedule }
import ./tracing {
  bell_at, bell_is_real, bells_differ, is_row, origin_is_a_place, origin_of, plain_changes,
  source_of,
}

// The rows that an order would give with no calls. Leads and places here count from 0.
pub type PlainLeads {
  // For each method, the rows of one lead that's rung from rounds.
  first_leads: List<List<Row>>,
  // The row that each lead begins from, the first time through the order, and then the last row.
  heads: List<Row>,
  // For each place, the bells that take turns to be there as the order begins again.
  cycles: List<List<u8>>,
  plain: ProofOnly<Schedule>,
}
  claim @plain.calls.is_empty() and @first_leads.size == @plain.order.methods.size
  claim every index, rows in @first_leads {
    are_rung_from_rounds(rows, @plain.order.methods[index].lead, @plain.bells)
  }

  claim @heads.size == @plain.order.leads.size + 1
  claim every lead, row in @heads { is_row(row, @plain, start_of(@plain.order.leads, lead)) }
  claim @cycles.size == @plain.bells
  claim every place, cycle in @cycles { is_cycle(cycle, @heads[@heads.size - 1], place) }

spec fn are_rung_from_rounds(rows: [Row], changes: [Change], bells: Int) -> Bool {
  rows.size == changes.size + 1 and every count, row in rows {
    row.size == bells and every place, bell in row {
      1 <= bell <= bells and bell == origin_of(changes[..count], place) + 1
    }
  }
}

pub spec fn PlainLeads.are_of(self, schedule: Schedule) -> Bool { @plain.order == schedule.order }

pub fn PlainLeads.new(plain: Schedule) -> PlainLeads {
  proved require plain.calls.is_empty()
  claim result.are_of(plain)

  first_leads = plain.order.methods.map(method => ring_from_rounds(method.lead, plain.bells))
  var heads: List<Row> = [rounds(plain.bells)]
  for lead, index in plain.order.indexes {
    invariant heads.size == lead + 1
    invariant every i, row in heads { is_row(row, plain, start_of(plain.order.leads, i)) }

    rows = first_leads[index]
    prove is_row(heads[lead], plain, start_of(plain.order.leads, lead))
    prove are_rung_from_rounds(rows, plain.order.leads[lead], plain.bells)
    head = rows[rows.size - 1].map(bell => heads[lead][bell - 1])
    prove every place, bell in head {
      bell == bell_at(plain.order.leads, plain.calls, start_of(plain.order.leads, lead + 1), place)
    } by {
      lead_is_rung(plain, lead, rows.size - 1, place)
    }

    heads.push(head)
  }

  proof row_is_real(heads[heads.size - 1], plain, change_count_of(plain.order.leads))
  cycles = List.filled_by(plain.bells, place => cycle_of(heads[heads.size - 1], place))
  PlainLeads { first_leads, heads, cycles, plain: proof_only(plain) }
}

fn ring_from_rounds(changes: [Change], bells: Stage) -> List<Row> {
  proved require all_fit(changes, bells)
  claim are_rung_from_rounds(result, changes, bells)

  var rows: List<Row> = [rounds(bells)]
  for count, change in changes { rows.push(change.apply(rows[count])) }

  rows
}

// Returns the bell in a place, `offset` changes into a lead, however far off that is.
pub fn PlainLeads.bell_in(self, order: Order, lead: Int, offset: Size, place: Int) -> u8 {
  proved require @plain.order == order, 0 <= place < order.bells
  proved require lead >= 0, offset < changes_of(order.leads, lead).size
  claim result == bell_at(order.leads, [], start_of(order.leads, lead) + offset, place)
  claim 1 <= result <= order.bells

  (times, index) = (lead / order.leads.size, lead % order.leads.size)
  origin = @first_leads[order.indexes[index]][offset][place] - 1
  proof row_is_real(@heads[index], @plain, start_of(order.leads, index))
  cycle = @cycles[@heads[index][origin] - 1]
  proof bells_take_turns(@plain, @heads[@heads.size - 1], cycle, @heads[index][origin] - 1, times)
  proof leads_repeat(order, index, times)
  proof lead_is_rung(@plain, lead, offset, place)
  proof times_are_alike(@plain, times, start_of(order.leads, index), origin)
  proof bell_is_real(@plain, start_of(order.leads, lead) + offset, place)
  cycle[times % cycle.size]
}

// Once the calls are over, each bell does the work of one bell of the plain course, for good. The
// one that does the work of bell 1 is first in the list.
pub spec fn are_stand_ins(stand_ins: [u8], schedule: Schedule) -> Bool {
  leads = schedule.order.leads
  stand_ins.size == schedule.bells and every number: i128 {
    every place in 0..schedule.bells {
      if number >= schedule.end_of_calls() {
        stand_ins.get(bell_at(leads, [], number, place) - 1) is some(bell)
          and bell == bell_at(leads, schedule.calls, number, place)
      }
    }
  }
}

// `row` is the one just after the last call.
pub fn PlainLeads.stand_ins(self, schedule: Schedule, row: [u8]) -> List<u8> {
  proved require @are_of(schedule), is_row(row, schedule, schedule.end_of_calls())
  claim are_stand_ins(result, schedule)

  spec end = schedule.end_of_calls()
  (lead, offset) = schedule.order.find(schedule.end_of_calls())
  var stand_ins = List.filled(row.size, u8(0))
  for place, bell in row {
    // The bells so far each have their own entry, since no bell is in two places.
    invariant stand_ins.size == row.size and every done in 0..place {
      stand_ins.get(bell_at(schedule.order.leads, [], end, done) - 1) == row[done]
    }

    prove every done in 0..place {
      bell_at(schedule.order.leads, [], end, done) != bell_at(schedule.order.leads, [], end, place)
    } by {
      bells_differ(@plain, end, done, place)
    }

    stand_ins[@bell_in(schedule.order, lead, offset, place) - 1] = bell
  }

  proof bells_move_alike(@plain, schedule, row, stand_ins)
  stand_ins
}
