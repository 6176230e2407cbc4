// Lemmas for the claims in composition.stet.

part of composition

pub proof fn leads_are_unique(composition: Composition, a: [Lead], b: [Lead]) {
  require composition.spells_leads(a), composition.spells_leads(b)
  claim a == b

  prove every i, lead in a { lead == b[i] } by {
    spelling_is_unique(composition.notation_of(i), lead, b[i], composition.bells)
  }
}

proof fn word_asks_for_one_call(
  composition: Composition,
  word: [u8],
  a: PlacedCall,
  b: PlacedCall,
  leads: [Lead],
  earlier: [PlacedCall],
) {
  spec first_lead = composition.first_lead(leads, earlier)

  require composition.asks_for(word, a, leads, earlier, first_lead),
    composition.asks_for(word, b, leads, earlier, first_lead)

  claim a == b

  if composition.calls.first_where(each => each.name == word.cut('@').0) is some(call) {
    spelling_is_unique(call.notation, a.changes, b.changes, composition.bells)
  }
}

// Two callings that begin with the same words begin with the same calls.
pub proof fn same_words_same_calls(
  composition: Composition,
  words: [[u8]],
  a: [PlacedCall],
  b: [PlacedCall],
  leads: [Lead],
  count: Int,
) {
  require 0 <= count <= a.size <= words.size
  require composition.asks_for_all(words[..a.size], a, leads),
    composition.asks_for_all(words, b, leads)
  claim a[..count] == b[..count]
  decreases count

  if count > 0 {
    last = count - 1
    same_words_same_calls(composition, words, a, b, leads, last)
    word_asks_for_one_call(composition, words[last], a[last], b[last], leads, a[..last])
  }
}

// If no call answers the next word, then no other reading of the words before it would have helped.
proof fn calling_is_stuck(composition: Composition, schedule: Schedule, words: [[u8]]) {
  spec done = schedule.calls.size
  spec first_lead = composition.first_lead(schedule.order.leads, schedule.calls)

  require done < words.size, composition.spells_leads(schedule.order.leads)
  require composition.asks_for_all(words[..done], schedule.calls, schedule.order.leads)
  require every call: PlacedCall {
    not composition.asks_for(words[done], call, schedule.order.leads, schedule.calls, first_lead)
  }

  claim not composition.can_call(words)

  prove every leads: List<Lead> {
    if composition.spells_leads(leads) { leads == schedule.order.leads }
  } by {
    leads_are_unique(composition, leads, schedule.order.leads)
  }

  prove every calls: List<PlacedCall> {
    not composition.asks_for_all(words, calls, schedule.order.leads)
  } by {
    if composition.asks_for_all(words, calls, schedule.order.leads) {
      same_words_same_calls(composition, words, schedule.calls, calls, schedule.order.leads, done)
    }
  }
}

proof fn bad_word_is_the_first(composition: Composition, schedule: Schedule, bad: BadWord) {
  spec all = composition.all_words()
  spec leads = schedule.order.leads
  spec done = schedule.calls.size
  spec count = words_of(composition.calling).size
  spec first_lead = composition.first_lead(leads, schedule.calls)

  require bad.part < composition.part_count(),
    begins_word(composition.calling, bad.at, done - bad.part * count)
  require done < all.size, composition.spells_leads(leads)
  require composition.asks_for_all(all[..done], schedule.calls, leads)
  require every call: PlacedCall {
    not composition.asks_for(all[done], call, leads, schedule.calls, first_lead)
  }

  claim not composition.can_call(all) and composition.is_first_bad_word(bad.at)

  calling_is_stuck(composition, schedule, all)
  index = count - words_of(composition.calling[bad.at..]).size
  prove composition.stops_after(bad.part * count + index)
}

// A composition never has two meanings.
pub proof fn schedule_is_unique(composition: Composition, a: Schedule, b: Schedule) {
  require composition.describes(a), composition.describes(b)
  claim a.order.leads == b.order.leads and a.calls == b.calls

  leads_are_unique(composition, a.order.leads, b.order.leads)
  same_words_same_calls(
    composition,
    composition.all_words(),
    a.calls,
    b.calls,
    a.order.leads,
    a.calls.size,
  )
}

pub proof fn positions_are_reached(composition: Composition, schedule: Schedule, rows: [List<u8>]) {
  require composition.describes(schedule),
    composition.has_sound_positions(composition.positions.size)
  require every number, row in rows { is_row(row, schedule, number) }
  claim every call in schedule.calls { composition.is_in_position(call, rows) }

  prove every i, call in schedule.calls { composition.is_in_position(call, rows) } by {
    prove every position in composition.positions {
      bell_at(
        schedule.order.leads,
        schedule.calls,
        call.start + call.changes.size,
        position.place - 1,
      )
        == bell_at(
          schedule.order.leads,
          schedule.calls[..i],
          call.start,
          origin_of(call.changes, position.place - 1),
        )
    } by {
      call_is_rung(schedule, i, call.changes.size, position.place - 1)
    }
  }
}

proof fn part_begins_a_new_lead(composition: Composition, schedule: Schedule, i: Int) {
  spec count = words_of(composition.calling).size
  spec leads = schedule.order.leads
  spec calls = schedule.calls

  require composition.describes(schedule), 0 < i < calls.size, count > 0, i % count == 0

  claim lead_of(leads, calls[i - 1].start) < lead_of(leads, calls[i].start)
}

pub proof fn parts_are_apart(composition: Composition, schedule: Schedule, calls: [CallInTouch]) {
  spec count = words_of(composition.calling).size

  require composition.describes(schedule), calls.size == schedule.calls.size
  require every i, call in calls {
    call.spot.row == schedule.calls[i].start + 1 and call.spot.is_in(schedule)
  }

  claim every i in 1..calls.size {
    if i % count == 0 { calls[i - 1].spot.lead < calls[i].spot.lead }
  } by {
    if i % count == 0 { part_begins_a_new_lead(composition, schedule, i) }
    lead_has_its_changes(schedule.order, calls[i - 1].spot.lead - 1, calls[i - 1].spot.change - 1)
    lead_has_its_changes(schedule.order, calls[i].spot.lead - 1, calls[i].spot.change - 1)
  }
}
