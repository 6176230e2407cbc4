// Lemmas for the claims in proved.stet.

part of proved

// The long order is the short one, a whole number of times.
spec fn is_written_out(long: [Lead], short: [Lead]) -> Bool {
  short.size > 0
    and long.size > 0
    and long.size % short.size == 0
    and every i, lead in long { lead == short[i % short.size] }
}

proof fn same_lead(long: [Lead], short: [Lead], lead: Int) {
  require is_written_out(long, short)
  claim changes_of(long, lead) == changes_of(short, lead)
  claim start_of(long, lead) == start_of(short, lead)
  decreases max(lead, 0)

  if lead > 0 { same_lead(long, short, lead - 1) }
}

proof fn same_change(long: [Lead], short: [Lead], number: Int) {
  require is_written_out(long, short)
  claim lead_of(long, number) == lead_of(short, number)
  claim offset_in_lead(long, number) == offset_in_lead(short, number)
  claim plain_change(long, number) == plain_change(short, number)
  decreases max(number, 0)

  if number > 0 {
    same_change(long, short, number - 1)
    same_lead(long, short, lead_of(short, number - 1) + 1)
  }
}

proof fn words_are_no_more_than_bytes(text: [u8]) {
  claim words_of(text).size <= text.size
  decreases text.size

  if text.size > 0 {
    size = text.find_where(symbol => is_space(symbol)) else text.size
    words_are_no_more_than_bytes(text[max(size, 1)..])
  }
}

proof fn words_come_again(words: [[u8]], times: Int, index: Int) {
  require 0 <= index < repeated(words, times).size
  claim repeated(words, times)[index] == words[index % words.size]
  decreases max(times, 0)

  if index < repeated(words, times - 1).size { words_come_again(words, times - 1, index) }
}

// The two differ only in their callings, and in that the second has its order written out.
spec fn is_without_parts(whole: Composition, composition: Composition) -> Bool {
  whole == Composition { ..composition, calling: whole.calling, order: whole.order, parts: none }
    and writes_out_order(whole.order, composition)
}

proof fn order_is_written_out(composition: Composition, whole: Composition) {
  spec count = composition.lead_count()

  require is_without_parts(whole, composition)
  require composition.has_sound_leads(), composition.has_sound_parts()

  claim count > 0
    and whole.lead_count() == count * if count > 1 { composition.part_count() } else { 1 }
  claim whole.lead_count() % count == 0
  claim every lead in 0..whole.lead_count() {
    whole.notation_of(lead) == composition.notation_of(lead % count)
  }

  claim whole.has_sound_leads()

  prove every i, word in words_of(whole.order) {
    word == words_of(composition.order)[i % count]
  } by {
    if count > 1 {
      words_come_again(words_of(composition.order), composition.part_count(), i)
    }
  }
}

proof fn definitions_stay_sound(composition: Composition, whole: Composition) {
  require is_without_parts(whole, composition), composition.is_sound()
  claim whole.has_sound_calls(whole.calls.size)
  claim whole.has_sound_positions(whole.positions.size)

  order_is_written_out(composition, whole)
  prove every lead in 0..composition.lead_count() {
    lead < whole.lead_count() and whole.notation_of(lead) == composition.notation_of(lead)
  }
}

// A call that was asked for by its position, or in a part, can be asked for by its lead.
proof fn leads_ask_for_the_same_calls(
  composition: Composition,
  by_leads: Composition,
  schedule: Schedule,
  calls: List<PlacedCall>,
  leads: List<Lead>,
) {
  spec words = words_of(by_leads.calling)

  require by_leads.bells == composition.bells, by_leads.calls == composition.calls
  require by_leads.parts is none
  require by_leads.spells_leads(leads), is_written_out(leads, schedule.order.leads)
  require composition.describes(schedule), words.size == calls.size
  require calls == schedule.calls.map(call => PlacedCall { ..call, position: none })
  require every i, word in words {
    is_by_lead(word, calls[i].name.bytes, lead_of(schedule.order.leads, calls[i].start) + 1)
  }

  claim by_leads.all_words() == words
  claim by_leads.asks_for_all(words, calls, leads) and by_leads.can_call(words)

  prove every i, word in words { by_leads.asks_for(word, calls[i], leads, calls[..i], 0) } by {
    same_change(leads, schedule.order.leads, calls[i].start)
    same_lead(leads, schedule.order.leads, lead_of(leads, calls[i].start))
  }
}

// They have the same calls and positions, and the same notation for each lead, however that's
// given.
spec fn are_written_alike(a: Composition, b: Composition) -> Bool {
  a.bells == b.bells
    and a.calls == b.calls
    and a.positions == b.positions
    and a.lead_count() == b.lead_count()
    and every lead in 0..a.lead_count() { a.notation_of(lead) == b.notation_of(lead) }
}

proof fn same_definitions(a: Composition, b: Composition) {
  require are_written_alike(a, b)
  claim if a.has_sound_calls(a.calls.size) { b.has_sound_calls(b.calls.size) }
  claim if a.has_sound_positions(a.positions.size) { b.has_sound_positions(b.positions.size) }
  claim every leads: List<Lead> { a.spells_leads(leads) == b.spells_leads(leads) }
}

proof fn same_meaning(a: Composition, b: Composition, words: [[u8]]) {
  require are_written_alike(a, b), a.calling == b.calling, a.parts == b.parts
  claim every leads: List<Lead> {
    every calls: List<PlacedCall> {
      a.asks_for_all(words, calls, leads) == b.asks_for_all(words, calls, leads)
    }
  }

  claim if a.can_call(words) { b.can_call(words) }
}

// They differ at most in what the calls and their positions are named, and in that the second has
// its order written out.
spec fn are_alike(a: Schedule, b: Schedule) -> Bool {
  a.bells == b.bells
    and is_written_out(b.order.leads, a.order.leads)
    and a.calls.size == b.calls.size
    and every i, call in a.calls {
      call.start == b.calls[i].start and call.changes == b.calls[i].changes
    }
}

proof fn same_bell(a: Schedule, b: Schedule, number: Int, place: Int) {
  require are_alike(a, b)
  claim bell_at(a.order.leads, a.calls, number, place)
    == bell_at(b.order.leads, b.calls, number, place)
  decreases max(number, 0)

  if number > 0 {
    same_change(b.order.leads, a.order.leads, number - 1)
    same_bell(a, b, number - 1, source_at(a.order.leads, a.calls, number - 1, place))
  }
}

proof fn last_row_is_a_repeat(schedule: Schedule) {
  spec rows = ring(schedule).rows
  claim any first in 0..rows.size - 1 { rows[first] == rows[rows.size - 1] }
}

proof fn same_rows(a: Schedule, b: Schedule) {
  require are_alike(a, b)
  claim ring(a).rows == ring(b).rows

  prove every number in 0..min(ring(a).rows.size, ring(b).rows.size) {
    ring(a).rows[number] == ring(b).rows[number]
  } by {
    prove every place in 0..a.bells {
      ring(a).rows[number][place] == ring(b).rows[number][place]
    } by {
      same_bell(a, b, number, place)
    }
  }

  last_row_is_a_repeat(a)
  last_row_is_a_repeat(b)
}

proof fn same_loops(a: Schedule, b: Schedule, first: Int, second: Int) {
  require are_alike(a, b)
  claim goes_on_forever(a, first, second) == goes_on_forever(b, first, second)

  prove every later: i128 {
    rows_match(a, first + later, second + later) == rows_match(b, first + later, second + later)
  } by {
    prove every place in 0..a.bells {
      bell_at(a.order.leads, a.calls, first + later, place)
          == bell_at(b.order.leads, b.calls, first + later, place)
        and bell_at(a.order.leads, a.calls, second + later, place)
          == bell_at(b.order.leads, b.calls, second + later, place)
    } by {
      // The two bands agree on the rows after each appearance.
      same_bell(a, b, first + later, place)
      same_bell(a, b, second + later, place)
    }
  }
}

proof fn same_spot(a: Schedule, b: Schedule, in_a: Spot, in_b: Spot) {
  require are_alike(a, b), in_a.is_in(a), in_b.is_in(b), in_a.row == in_b.row
  claim in_a == in_b

  lead_has_its_changes(a.order, in_a.lead - 1, in_a.change - 1)
  lead_has_its_changes(b.order, in_b.lead - 1, in_b.change - 1)
  same_change(b.order.leads, a.order.leads, in_a.row - 1)
  fewer = min(in_a.calls_before, in_b.calls_before)
  if fewer < a.calls.size { prove a.calls[fewer].start == b.calls[fewer].start }
}

proof fn same_verdict(a: Schedule, b: Schedule) {
  require are_alike(a, b), a.leads_due() == b.leads_due(), ring(a).rows == ring(b).rows
  claim ring(a).verdict == ring(b).verdict

  last = ring(a).rows.size - 1
  prove every lead in 0..a.leads_due() {
    start_of(a.order.leads, lead) == start_of(b.order.leads, lead)
  } by {
    same_lead(b.order.leads, a.order.leads, lead)
  }

  if ring(a).verdict is :rounds_too_soon(x) and ring(b).verdict is :rounds_too_soon(y) {
    same_spot(a, b, x, y)
  }

  if ring(a).verdict is :repeats(x) | :never_comes_round(x)
      and ring(b).verdict is :repeats(y) | :never_comes_round(y) {
    same_spot(a, b, x.first, y.first)
    same_spot(a, b, x.second, y.second)
    same_loops(a, b, x.first.row, last)
  }
}

// The calling of `b` asks for calls that are just where those of `a` fell.
proof fn same_report(a: Composition, b: Composition, calls: [PlacedCall], leads: [Lead]) {
  require prove_composition(a) returns _, prove_composition(b) returns _, a.bells == b.bells
  require b.spells_leads(leads), is_written_out(leads, a.schedule().order.leads)
  require a.schedule().leads_due() == b.schedule().leads_due()
  require b.asks_for_all(b.all_words(), calls, leads)
  require calls.size == a.schedule().calls.size,
    every i, call in a.schedule().calls {
      call.start == calls[i].start and call.changes == calls[i].changes
    }

  claim prove_composition(a).rows == prove_composition(b).rows
  claim prove_composition(a).verdict == prove_composition(b).verdict

  schedule = a.schedule()
  other = b.schedule()
  leads_are_unique(b, leads, other.order.leads)
  same_words_same_calls(b, b.all_words(), calls, other.calls, leads, calls.size)
  same_rows(schedule, other)
  same_verdict(schedule, other)
}

proof fn same_calls(a: Composition, b: Composition) {
  require prove_composition(a) returns _, prove_composition(b) returns _
  require are_written_alike(a, b), a.calling == b.calling, a.parts == b.parts
  claim prove_composition(a).calls == prove_composition(b).calls

  schedule = a.schedule()
  other = b.schedule()
  words = a.all_words()
  same_meaning(a, b, words)
  leads_are_unique(a, schedule.order.leads, other.order.leads)
  same_words_same_calls(b, words, schedule.calls, other.calls, other.order.leads, words.size)
  prove are_alike(schedule, other)
  prove every i, call in prove_composition(a).calls { call == prove_composition(b).calls[i] } by {
    same_spot(schedule, other, call.spot, prove_composition(b).calls[i].spot)
  }
}
