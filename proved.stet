// A rule about two compositions: a position is only another way to say which lead a call is in.

part proofs/proved

import ./bellproof { prove_composition }
import ./change { is_rounds }
import ./composition { Composition, is_number, same_words_same_calls, words_of }
import ./notation { spelling_is_unique }
import ./report { CallInTouch }
import ./schedule { PlacedCall, Schedule }
import ./touch { Spot, ring }
import ./tracing { bell_at, goes_on_forever, is_row, rows_match, source_at }

// The calling has just these calls, each given by the number of its lead.
spec fn gives_by_leads(calling: [u8], calls: [CallInTouch]) -> Bool {
  words_of(calling).size == calls.size and every i, word in words_of(calling) {
    is_by_lead(word, calls[i].name.bytes, calls[i].spot.lead)
  }
}

spec fn is_by_lead(word: [u8], name: [u8], lead: Int) -> Bool {
  (written, some(target)) = word.cut('@') else return false
  written == name and is_number(target) and parsed_int(target) == lead
}

pub proof fn leads_can_replace_positions(composition: Composition, calling: List<u8>) {
  spec by_leads = Composition { ..composition, calling }

  require prove_composition(composition) returns report and gives_by_leads(calling, report.calls)

  claim prove_composition(by_leads) succeeds
  claim prove_composition(by_leads).rows == prove_composition(composition).rows
  claim prove_composition(by_leads).verdict == prove_composition(composition).verdict

  // The same calls, without their positions, answer the new words.
  schedule = composition.schedule()
  calls: List<PlacedCall> = schedule.calls.map(call => PlacedCall { ..call, position: none })
  words = words_of(calling)
  prove every i, word in words {
    by_leads.asks_for(word, calls[i], schedule.order.leads, calls[..i])
  } by {
    prove prove_composition(composition).calls[i].spot.lead
      == calls[i].start / schedule.order.leads[0].size + 1
    prove composition.asks_for(
      words_of(composition.calling)[i],
      schedule.calls[i],
      schedule.order.leads,
      schedule.calls[..i],
    )
  }

  prove by_leads.asks_for_all(words, calls, schedule.order.leads)

  // So the new calling is sound, and those calls are its only meaning.
  prove by_leads.is_sound()
  other = by_leads.schedule()
  spelling_is_unique(
    composition.method,
    schedule.order.leads[0],
    other.order.leads[0],
    composition.bells,
  )
  same_words_same_calls(by_leads, words, calls, other.calls, schedule.order.leads, calls.size)
  same_rows(schedule, other)
  same_verdict(schedule, other)
}
