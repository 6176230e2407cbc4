// Says which bell is in which place at any row, however far beyond the rows that are rung. Only
// claims use this. Places here count from 0.

import ./change { Change }
import ./order { Lead, all_leads_fit, changes_repeat, plain_change, change_count_of }
import ./schedule { PlacedCall, Schedule }

// Where the bell in this place was before the change.
pub spec fn source_of(change: Change, place: Int) -> Int { change.sources.get(place) else place }

// Where it was before all of these changes.
pub spec fn origin_of(changes: [Change], place: Int) -> Int {
  last = changes.last() else return place
  origin_of(changes[..changes.size - 1], source_of(last, place))
}

pub spec fn plain_source(leads: [Lead], number: Int, place: Int) -> Int {
  if plain_change(leads, number) is some(change) { source_of(change, place) } else { place }
}

// Where the bell in this place was before change `number`, which may be a call's.
pub spec fn source_at(leads: [Lead], calls: [PlacedCall], number: Int, place: Int) -> Int {
  match calls.first_where(call => call.covers(number)) {
    some(call) => source_of(call.changes[number - call.start], place)
    none => plain_source(leads, number, place)
  }
}

// The bell in a place at row `number`, for a band that rings these leads with these calls.
pub spec fn bell_at(leads: [Lead], calls: [PlacedCall], number: Int, place: Int) -> Int {
  decreases max(number, 0)

  if number <= 0 { return place + 1 }
  bell_at(leads, calls, number - 1, source_at(leads, calls, number - 1, place))
}

pub spec fn is_row(row: [u8], schedule: Schedule, number: Int) -> Bool {
  row.size == schedule.bells and every place, bell in row {
    bell == bell_at(schedule.order.leads, schedule.calls, number, place)
  }
}

// However long the band went on, some bell would be out of place in each row.
pub spec fn is_never_rounds(schedule: Schedule) -> Bool {
  every number: Int {
    if number > 0 {
      any place in 0..schedule.bells {
        bell_at(schedule.order.leads, schedule.calls, number, place) != place + 1
      }
    }
  }
}

pub proof fn next_row(schedule: Schedule, number: Size, before: [u8], after: [u8]) {
  require is_row(before, schedule, number), schedule.goes_between(number, before, after)
  claim is_row(after, schedule, number + 1)
}

pub spec fn rows_match(schedule: Schedule, a: Int, b: Int) -> Bool {
  every place in 0..schedule.bells {
    bell_at(schedule.order.leads, schedule.calls, a, place)
      == bell_at(schedule.order.leads, schedule.calls, b, place)
  }
}

// The rows from `first` up to `second` would be rung again and again.
pub spec fn goes_on_forever(schedule: Schedule, first: Int, second: Int) -> Bool {
  every later: i128 {
    if later >= 0 { rows_match(schedule, first + later, second + later) }
  }
}

pub spec fn changes_match(schedule: Schedule, a: Int, b: Int) -> Bool {
  every place in 0..schedule.bells {
    source_at(schedule.order.leads, schedule.calls, a, place)
      == source_at(schedule.order.leads, schedule.calls, b, place)
  }
}

pub proof fn bell_is_real(schedule: Schedule, number: Int, place: Int) {
  require 0 <= place < schedule.bells
  claim 1 <= bell_at(schedule.order.leads, schedule.calls, number, place) <= schedule.bells
  decreases max(number, 0)

  if number > 0 {
    bell_is_real(
      schedule,
      number - 1,
      source_at(schedule.order.leads, schedule.calls, number - 1, place),
    )
  }
}

// No bell is ever in two places.
pub proof fn bells_differ(schedule: Schedule, number: Int, a: Int, b: Int) {
  spec leads = schedule.order.leads
  spec calls = schedule.calls

  require number >= 0, 0 <= a < schedule.bells, 0 <= b < schedule.bells

  claim if a != b {
    bell_at(leads, calls, number, a) != bell_at(leads, calls, number, b)
  }

  decreases number

  if number > 0 {
    last = number - 1
    bells_differ(schedule, last, source_at(leads, calls, last, a), source_at(leads, calls, last, b))
  }
}

// From the same row, the same change leads to the same row, and no other change does.
pub proof fn rows_stay_together(schedule: Schedule, a: Int, b: Int) {
  spec leads = schedule.order.leads
  spec calls = schedule.calls

  require a >= 0, b >= 0, rows_match(schedule, a, b)

  claim rows_match(schedule, a + 1, b + 1) == changes_match(schedule, a, b)

  prove every place in 0..schedule.bells {
    (bell_at(leads, calls, a + 1, place) == bell_at(leads, calls, b + 1, place))
      == (source_at(leads, calls, a, place) == source_at(leads, calls, b, place))
  } by {
    bells_differ(schedule, a, source_at(leads, calls, a, place), source_at(leads, calls, b, place))
  }
}

// Where the bell in this place was before that many plain changes, from number `start`.
pub spec fn plain_origin(leads: [Lead], start: Int, count: Int, place: Int) -> Int {
  decreases max(count, 0)

  if count <= 0 { return place }
  plain_origin(leads, start, count - 1, plain_source(leads, start + count - 1, place))
}

pub proof fn plain_changes(schedule: Schedule, start: Int, times: Int, count: Int, place: Int) {
  spec leads = schedule.order.leads
  spec calls = schedule.calls
  spec from = start + times * change_count_of(leads)

  require start >= 0, times >= 0, count >= 0, every call in calls { call.end() <= from }

  claim bell_at(leads, calls, from + count, place)
    == bell_at(leads, calls, from, plain_origin(leads, start, count, place))

  decreases count

  if count > 0 {
    changes_repeat(schedule.order, start + count - 1, times)
    plain_changes(schedule, start, times, count - 1, plain_source(leads, start + count - 1, place))
  }
}

pub proof fn origin_is_a_place(leads: [Lead], bells: Int, start: Int, count: Int, place: Int) {
  require all_leads_fit(leads, bells), 0 <= place < bells
  claim 0 <= plain_origin(leads, start, count, place) < bells
  decreases max(count, 0)

  if count > 0 {
    origin_is_a_place(leads, bells, start, count - 1, plain_source(leads, start + count - 1, place))
  }
}

// Calls make no difference to the rows before they begin.
pub proof fn later_calls_change_nothing(
  leads: [Lead],
  calls: [PlacedCall],
  count: Int,
  number: Int,
  place: Int,
) {
  require 0 <= count <= calls.size, every i in count..calls.size { calls[i].start >= number }
  claim bell_at(leads, calls, number, place) == bell_at(leads, calls[..count], number, place)
  decreases max(number, 0)

  if number > 0 {
    prove every source: Int {
      bell_at(leads, calls, number - 1, source)
        == bell_at(leads, calls[..count], number - 1, source)
    } by {
      later_calls_change_nothing(leads, calls, count, number - 1, source)
    }
  }
}

// The row after some of a call's changes is the row that the earlier calls led to, with those
// changes rung.
pub proof fn call_is_rung(schedule: Schedule, index: Int, count: Int, place: Int) {
  require 0 <= index < schedule.calls.size, 0 <= count <= schedule.calls[index].changes.size

  spec leads = schedule.order.leads
  spec calls = schedule.calls
  spec call = calls[index]
  claim bell_at(leads, calls, call.start + count, place)
    == bell_at(leads, calls[..index], call.start, origin_of(call.changes[..count], place))

  decreases count

  if count == 0 {
    later_calls_change_nothing(leads, calls, index, call.start, place)
  } else {
    call_is_rung(schedule, index, count - 1, source_of(call.changes[count - 1], place))
  }
}
