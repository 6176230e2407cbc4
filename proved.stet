// Rules about two compositions. Positions and parts are only other ways to say which lead a call is
// in, and an order of one word is only another way to give a single method.

part proofs/proved

import ./bellproof { prove_composition }
import ./change { is_rounds }
import ./composition {
  Composition, is_number, is_space, leads_are_unique, repeated, same_words_same_calls, words_of,
}
import ./order {
  Lead, changes_of, lead_has_its_changes, lead_of, offset_in_lead, plain_change, start_of,
}
import ./report { CallInTouch }
import ./schedule { PlacedCall, Schedule }
import ./touch { Spot, ring }
import ./tracing { bell_at, goes_on_forever, is_row, rows_match, source_at }

// The calling has just these calls, each given by the number of its lead.
spec fn gives_by_leads(calling: [u8], calls: [CallInTouch]) -> Bool {
  words_of(calling).size == calls.size and every i, word in words_of(calling) {
    is_by_lead(word, calls[i].name.bytes, calls[i].spot.lead)
  }
}

spec fn is_by_lead(word: [u8], name: [u8], lead: Int) -> Bool {
  (written, some(target)) = word.cut('@') else return false
  written == name and is_number(target) and parsed_int(target) == lead
}

// An order of two or more words is written out once for each part, and any other is left as it is.
spec fn writes_out_order(order: [u8], composition: Composition) -> Bool {
  words = words_of(composition.order)
  words_of(order) == if words.size > 1 { repeated(words, composition.parts else 1) } else { words }
}

// The new calling has every part's calls, and the new order every part's leads.
pub proof fn leads_can_replace_positions(
  composition: Composition,
  calling: List<u8>,
  order: List<u8>,
) {
  spec by_leads = Composition { ..composition, calling, order, parts: none }

  require prove_composition(composition) returns report and gives_by_leads(calling, report.calls)
  require writes_out_order(order, composition)

  // A sound composition is never refused, so it returns a report if memory lasts.
  claim by_leads.is_sound()
  claim if prove_composition(by_leads) returns other {
    other.rows == prove_composition(composition).rows
      and other.verdict == prove_composition(composition).verdict
  }

  // The same calls, without their positions, answer the new words.
  schedule = composition.schedule()
  calls: List<PlacedCall> = schedule.calls.map(call => PlacedCall { ..call, position: none })
  words = words_of(calling)
  prove every i, word in words {
    is_by_lead(word, calls[i].name.bytes, lead_of(schedule.order.leads, calls[i].start) + 1)
  } by {
    spot = prove_composition(composition).calls[i].spot
    lead_has_its_changes(schedule.order, spot.lead - 1, spot.change - 1)
  }

  // And the same leads, written out, answer the new order.
  order_is_written_out(composition, by_leads)
  words_are_no_more_than_bytes(order)
  leads: List<Lead> = range_list(0, by_leads.lead_count())
    .map(lead => { schedule.order.leads[lead % schedule.order.leads.size] })

  leads_ask_for_the_same_calls(composition, by_leads, schedule, calls, leads)

  // So the new calling is sound, and those calls are its only meaning.
  definitions_stay_sound(composition, by_leads)
  if prove_composition(by_leads) returns _ { same_report(composition, by_leads, calls, leads) }
}

pub proof fn one_word_is_that_method_alone(spliced: Composition, index: Size, alone: Composition) {
  require spliced.method.size == 0, spliced.has_sound_methods(spliced.methods.size)
  require index < spliced.methods.size, words_of(spliced.order) == [spliced.methods[index].name[..]]
  require alone
    == Composition { ..spliced, method: spliced.methods[index].notation, methods: [], order: [] }

  claim spliced.is_sound() == alone.is_sound()
  claim if prove_composition(spliced) returns a and prove_composition(alone) returns b {
    a.rows == b.rows and a.calls == b.calls and a.verdict == b.verdict
  }

  same_meaning(spliced, alone, alone.all_words())
  if prove_composition(spliced) returns _ and prove_composition(alone) returns _ {
    same_report(spliced, alone, spliced.schedule().calls, spliced.schedule().order.leads)
    same_calls(spliced, alone)
  }
}

// Only the verdict can change, and only if there's a longer order to be rung again.
pub proof fn parts_of_an_empty_calling_change_no_rows(in_parts: Composition, whole: Composition) {
  require words_of(in_parts.calling).size == 0, in_parts.has_sound_parts()
  require whole == Composition { ..in_parts, parts: none }

  claim in_parts.is_sound() == whole.is_sound()
  claim if prove_composition(in_parts) returns a and prove_composition(whole) returns b {
    a.rows == b.rows
      and a.calls == b.calls
      and if words_of(in_parts.order).size <= 1 or in_parts.parts == 1 { a.verdict == b.verdict }
  }

  same_definitions(in_parts, whole)
  if prove_composition(in_parts) returns _ and prove_composition(whole) returns _ {
    leads_are_unique(whole, in_parts.schedule().order.leads, whole.schedule().order.leads)
    same_rows(in_parts.schedule(), whole.schedule())
    if words_of(in_parts.order).size <= 1 or in_parts.parts == 1 {
      same_verdict(in_parts.schedule(), whole.schedule())
    }
  }
}
