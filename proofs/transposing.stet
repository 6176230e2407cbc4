// Lemmas for the claims in transposing.stet.

part of transposing

// A lead moves the bells between the same places, whichever row it begins from.
proof fn lead_is_rung(plain: Schedule, lead: Int, count: Int, place: Int) {
  spec leads = plain.order.leads
  spec changes = changes_of(leads, lead)
  spec start = start_of(leads, lead)

  require plain.calls.is_empty(), lead >= 0, 0 <= count <= changes.size

  claim bell_at(leads, plain.calls, start + count, place)
    == bell_at(leads, plain.calls, start, origin_of(changes[..count], place))

  decreases count

  if count > 0 {
    lead_has_its_changes(plain.order, lead, count - 1)
    lead_is_rung(plain, lead, count - 1, source_of(changes[count - 1], place))
  }
}

// After the calls, each bell comes from the same place as it would in the plain course.
proof fn bells_move_alike(plain: Schedule, schedule: Schedule, row: [u8], stand_ins: [u8]) {
  spec leads = schedule.order.leads
  spec end = schedule.end_of_calls()

  require plain.order == schedule.order, plain.calls.is_empty()
  require is_row(row, schedule, end), stand_ins.size == row.size
  require every place, bell in row { stand_ins.get(bell_at(leads, [], end, place) - 1) == bell }

  claim are_stand_ins(stand_ins, schedule)

  prove every number: i128 {
    every place in 0..schedule.bells {
      if number >= end {
        stand_ins.get(bell_at(leads, [], number, place) - 1) is some(bell)
          and bell == bell_at(leads, schedule.calls, number, place)
      }
    }
  } by {
    origin_is_a_place(leads, schedule.bells, end, number - end, place)
    plain_changes(plain, end, 0, number - end, place)
    plain_changes(schedule, end, 0, number - end, place)
  }
}

proof fn row_is_real(row: [u8], schedule: Schedule, number: Int) {
  require number >= 0, is_row(row, schedule, number)
  claim has_no_bell_twice(row)
  claim every place, bell in row { 1 <= bell <= row.size } by {
    bell_is_real(schedule, number, place)
  }

  prove every a in 0..row.size {
    every b in 0..a { row[a] != row[b] }
  } by {
    bells_differ(schedule, number, a, b)
  }
}

// Each time through the order, the bell that begins in a place does what that place's own bell did
// the first time.
proof fn times_are_alike(plain: Schedule, times: Int, count: Int, place: Int) {
  spec leads = plain.order.leads
  spec calls = plain.calls

  require calls.is_empty(), times >= 0, count >= 0

  claim bell_at(leads, calls, times * change_count_of(leads) + count, place) == bell_at(
    leads,
    calls,
    times * change_count_of(leads),
    bell_at(leads, calls, count, place) - 1,
  )

  // The same changes lead back to the same place, the first time and this time.
  plain_changes(plain, 0, 0, count, place)
  plain_changes(plain, 0, times, count, place)
}

proof fn bells_take_turns(plain: Schedule, order_end: [u8], cycle: [u8], place: Int, times: Int) {
  spec leads = plain.order.leads

  require plain.calls.is_empty(), times >= 0
  require is_row(order_end, plain, change_count_of(leads)), is_cycle(cycle, order_end, place)

  claim bell_at(leads, plain.calls, times * change_count_of(leads), place)
    == cycle[times % cycle.size]

  decreases times

  if times > 0 {
    bells_take_turns(plain, order_end, cycle, place, times - 1)
    times_are_alike(plain, 1, (times - 1) * change_count_of(leads), place)
  }
}
