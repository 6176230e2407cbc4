// Reads a calling, such as "bob@4 single@9" or "bob@W single@H", and adds its calls to a schedule.

part proofs/calling

import ./change { Change, Row, all_fit, rounds }
import ./composition { Composition, Mistake, Position, is_chance, is_number, repeated, words_of }
import ./notation { spelling_is_unique }
import ./notation_spec { spells }
import ./order {
  Lead, all_leads_fit, change_is_in_its_lead, changes_of, changes_repeat, lead_has_its_changes,
  lead_has_its_numbers, lead_of, lead_has_begun, leads_come_in_turn, leads_repeat, offset_in_lead,
  change_count_of, start_of,
}
import ./parts { Part }
import ./schedule { ChangeNumber, PlacedCall, Schedule }
import ./tracing {
  bell_at, call_is_rung, is_row, origin_is_a_place, origin_of, plain_changes, plain_origin,
}
import ./transposing { PlainLeads, are_stand_ins }
import ./vocabulary { KnownCall, Vocabulary }
import ./words { Words, begins_word }

// It's a chance for the call, and the part has begun, though it may be over.
spec fn can_begin_at(call: KnownCall, start: Int, schedule: Schedule, part: Part) -> Bool {
  is_chance(start, call.starts_at, call.changes.size, schedule.order.leads, schedule.calls)
    and lead_of(schedule.order.leads, start) >= part.first_lead
}

// `part` counts from 0, and `at` counts bytes from the start of the calling.
pub data BadWord { part: Size, at: Size, word: List<u8>, reason: Text }

// After the earlier parts' calls come those that the first of these words ask for in this part.
spec fn part_adds(
  part: Part,
  source: Composition,
  words: [[u8]],
  leads: [Lead],
  earlier: [PlacedCall],
  calls: [PlacedCall],
) -> Bool {
  earlier.size <= calls.size <= earlier.size + words.size
    and calls[..earlier.size] == earlier
    and every i in earlier.size..calls.size {
      source.asks_for(words[i - earlier.size], calls[i], leads, calls[..i], part.first_lead)
    }
}

pub fn add_calls(edit schedule: Schedule, calling: [u8], vocabulary: Vocabulary) fails BadWord {
  proved require vocabulary.fits(schedule.bells), schedule.calls.is_empty()
  proved require vocabulary.is_faithful(schedule)
  proved require vocabulary.source.calling == calling, vocabulary.source.describes_parts(schedule)
  spec source = vocabulary.source
  spec leads = old schedule.order.leads
  spec words = words_of(calling)
  spec all = source.all_words()
  claim schedule.bells == old schedule.bells and schedule.order.leads == old schedule.order.leads
  claim schedule.calls.size <= all.size
    and source.asks_for_all(all[..schedule.calls.size], schedule.calls, leads)
  claim succeeds == (schedule.calls.size == all.size)

  // It stops at the first word that no call would answer, going part by part.
  claim if fails bad {
    spec index = schedule.calls.size - bad.part * words.size
    spec first_lead = source.first_lead(leads, schedule.calls)
    bad.part < source.part_count()
      and begins_word(calling, bad.at, index)
      and every call: PlacedCall {
        not source.asks_for(all[schedule.calls.size], call, leads, schedule.calls, first_lead)
      }
  }

  plain = PlainLeads(schedule)
  var row = rounds(schedule.bells)
  for index in 0..schedule.parts.count() {
    invariant schedule.calls.size == index * words.size and schedule.calls.size <= all.size
    invariant source.asks_for_all(all[..schedule.calls.size], schedule.calls, schedule.order.leads)

    part = Part(index, schedule)
    spec earlier = schedule.calls
    add_part(edit schedule, calling, part, vocabulary, plain, edit row) catch e {
      proof part_is_called(source, part, schedule.order.leads, earlier, schedule.calls)
      fail e
    }

    proof part_is_called(source, part, schedule.order.leads, earlier, schedule.calls)
  }
}

// Goes once through the calling. `row` is kept as the row just after the latest call.
fn add_part(
  edit schedule: Schedule,
  calling: [u8],
  part: Part,
  vocabulary: Vocabulary,
  plain: PlainLeads,
  edit row: Row,
) fails BadWord {
  proved require plain.are_of(schedule)
  proved require vocabulary.fits(schedule.bells), vocabulary.is_faithful(schedule)
  proved require part.lead_count == vocabulary.source.leads_per_part(schedule.order.leads)
  proved require is_row(row, schedule, schedule.end_of_calls())
  spec source = vocabulary.source
  spec leads = old schedule.order.leads
  spec words = words_of(calling)
  spec earlier = old schedule.calls
  claim identical(schedule.order, old schedule.order)
  claim part_adds(part, source, words, leads, earlier, schedule.calls)
  claim succeeds == (schedule.calls.size == earlier.size + words.size)
  claim if succeeds { is_row(row, schedule, schedule.end_of_calls()) }
  claim if fails bad {
    spec done = schedule.calls.size - earlier.size
    bad.part == part.index and begins_word(calling, bad.at, done) and every call: PlacedCall {
      not source.asks_for(words[done], call, leads, schedule.calls, part.first_lead)
    }
  }

  var reader = Words(calling)
  while reader.next() is some(word) {
    invariant reader.text == calling and reader.given == schedule.calls.size - earlier.size
    invariant part_adds(part, source, words, schedule.order.leads, earlier, schedule.calls)
    decreases words.size - reader.given

    row = add_call(edit schedule, word.text, part, vocabulary, plain, row) catch e {
      fail BadWord { part: part.index, at: word.at, word: word.text, reason: e.reason }
    }
  }
}

// Adds the call that one word asks for. `row` is the row just after the previous call, and the
// result is the row just after this one.
fn add_call(
  edit schedule: Schedule,
  word: [u8],
  part: Part,
  vocabulary: Vocabulary,
  plain: PlainLeads,
  row: Row,
) -> Row fails Mistake {
  proved require plain.are_of(schedule)
  proved require vocabulary.fits(schedule.bells), vocabulary.is_faithful(schedule)
  proved require part.lead_count == vocabulary.source.leads_per_part(schedule.order.leads)
  proved require is_row(row, schedule, schedule.end_of_calls())
  spec earlier = old schedule.calls
  claim schedule.bells == old schedule.bells and schedule.order.leads == old schedule.order.leads
  claim if succeeds {
    schedule.calls.size == earlier.size + 1
      and schedule.calls[..earlier.size] == earlier
      and vocabulary.source.asks_for(
        word,
        schedule.calls[earlier.size],
        schedule.order.leads,
        earlier,
        part.first_lead,
      )
  }

  claim if fails {
    schedule.calls == earlier and every placed: PlacedCall {
      not vocabulary.source.asks_for(word, placed, schedule.order.leads, earlier, part.first_lead)
    }
  }

  claim if succeeds { is_row(result, schedule, schedule.end_of_calls()) }

  request = vocabulary.look_up(word)
  call = request.call
  proof call_has_one_meaning(vocabulary.source, request.name, call.changes)

  stand_ins = plain.stand_ins(schedule, row)
  start = match request.target {
    :lead(digits) => start_in_lead(schedule, part, call, digits)
    :position(position) => start_at_position(schedule, part, plain, call, position, stand_ins)
  }

  (lead, offset) = schedule.order.find(start)
  part.check_not_over(lead)
  after = row_after(call, schedule, lead, offset, plain, stand_ins)
  schedule.add(request.placed_at(start))
  proof last_call_is_rung(schedule, after)
  after
}

// Returns the row that a call would lead to, if it began this far into this lead.
fn row_after(
  call: KnownCall,
  schedule: Schedule,
  lead: Int,
  offset: Size,
  plain: PlainLeads,
  stand_ins: [u8],
) -> Row {
  proved require plain.are_of(schedule), stand_ins.size == schedule.bells
  proved require all_fit(call.changes, schedule.bells)
  proved require lead >= 0, offset < changes_of(schedule.order.leads, lead).size

  call.origins.map(origin => stand_ins[plain.bell_in(schedule.order, lead, offset, origin) - 1])
}

fn start_in_lead(schedule: Schedule, part: Part, call: KnownCall, digits: [u8]) -> ChangeNumber
    fails Mistake {
  proved require is_number(digits)
  spec leads = schedule.order.leads
  claim if succeeds {
    can_begin_at(call, result, schedule, part)
      and parsed_int(digits) == lead_of(leads, result) - part.first_lead + 1
  }

  claim every start: ChangeNumber {
    if can_begin_at(call, start, schedule, part)
        and parsed_int(digits) == lead_of(leads, start) - part.first_lead + 1 {
      succeeds
    }
  }

  prove every start: ChangeNumber {
    0 <= offset_in_lead(leads, start) < changes_of(leads, lead_of(leads, start)).size
  } by {
    change_is_in_its_lead(schedule.order, start)
  }

  too_far = Mistake { reason: "that lead is too far off to count" }
  number = digits.to_int() else fail too_far
  if number < 1 { fail Mistake { reason: "leads count from 1" } }

  lead = part.first_lead.checked_add(number - 1) else fail too_far
  lead_size = schedule.order.changes_in(lead).size
  offset = call.offset_in(lead_size) else {
    changes = lead_size.with_noun("change", "changes")
    fail Mistake { reason: "that call doesn't fit lead {number}, which only has {changes}" }
  }

  proof lead_has_its_changes(schedule.order, lead, offset)
  start = ChangeNumber.of(schedule.order.start(lead) + offset) else fail too_far
  if start < schedule.end_of_calls() {
    fail Mistake { reason: "it would begin before the previous call is over" }
  }

  start
}

// Goes on from the previous call, or from the start of the part if that's later, and tries this
// call in each lead that it fits. Returns the change at which it begins.
fn start_at_position(
  schedule: Schedule,
  part: Part,
  plain: PlainLeads,
  call: KnownCall,
  position: Position,
  stand_ins: [u8],
) -> ChangeNumber fails Mistake {
  require 1 <= position.place <= schedule.bells
  proved require plain.are_of(schedule), are_stand_ins(stand_ins, schedule)
  proved require all_fit(call.changes, schedule.bells)
  spec leads = schedule.order.leads
  spec calls = schedule.calls

  // It finds the first chance, and only gives up if there would never be one that can be counted.
  claim if succeeds {
    can_begin_at(call, result, schedule, part)
      and position.is_reached(leads, calls, result, call.changes)
  }

  claim every start: ChangeNumber {
    if can_begin_at(call, start, schedule, part)
        and position.is_reached(leads, calls, start, call.changes) {
      succeeds and result <= start
    }
  }

  order = schedule.order
  end = schedule.end_of_calls()
  first = max(order.find(end).0, part.first_lead)
  origin = call.origins[position.place - 1]
  prove every start in end..start_of(leads, first) { lead_of(leads, start) < part.first_lead }

  // After as many times through the order as there are bells, a bell has been in every place that
  // it ever will. The first lead is extra, since its chance may have gone by.
  for lead in first..first + 1 + schedule.bells * order.leads.size {
    // No chance has been passed over.
    invariant every start in end..start_of(leads, lead) {
      if can_begin_at(call, start, schedule, part) {
        bell_at(leads, calls, start, origin) != position.bell
      }
    }

    proof lead_has_its_numbers(order, lead)
    offset = call.offset_in(order.changes_in(lead).size) else continue
    start = order.start(lead) + offset
    if start >= end and stand_ins[plain.bell_in(order, lead, offset, origin) - 1] == position.bell {
      return ChangeNumber.of(start)
        else fail Mistake { reason: "that position is too far off to count" }
    }
  }

  // Nor would a longer search have found one.
  proof leads_repeat(order, first + 1, schedule.bells)
  proof leads_come_in_turn(order, part.first_lead, first + 1)
  proof lead_has_begun(order, first + 1, end)
  prove every start: ChangeNumber {
    if can_begin_at(call, start, schedule, part) {
      bell_at(leads, calls, start, origin) != position.bell
    }
  } by {
    search_is_long_enough(schedule, part, call, origin, position.bell, start)
  }

  fail Mistake {
    reason: "from here, that call never leaves bell {position.bell} in place {position.place}",
  }
}
