// A rule about two compositions: a position is only another way to say which lead a call is in.

import ./bellproof { prove_composition }
import ./change { is_rounds }
import ./composition { Composition, is_number, same_words_same_calls, words_of }
import ./notation { spelling_is_unique }
import ./report { CallInTouch }
import ./schedule { PlacedCall, Schedule }
import ./touch { Spot, ring }
import ./tracing { bell_at, goes_on_forever, is_row, rows_match, source_at }

// The calling has just these calls, each given by the number of its lead.
spec fn gives_by_leads(calling: [u8], calls: [CallInTouch]) -> Bool {
  words_of(calling).size == calls.size and every i, word in words_of(calling) {
    is_by_lead(word, calls[i].name.bytes, calls[i].spot.lead)
  }
}

spec fn is_by_lead(word: [u8], name: [u8], lead: Int) -> Bool {
  (written, some(target)) = word.cut('@') else return false
  written == name and is_number(target) and parsed_int(target) == lead
}

pub proof fn leads_can_replace_positions(composition: Composition, calling: List<u8>) {
  spec by_leads = Composition { ..composition, calling }

  require prove_composition(composition) returns report and gives_by_leads(calling, report.calls)

  claim prove_composition(by_leads) succeeds
  claim prove_composition(by_leads).rows == prove_composition(composition).rows
  claim prove_composition(by_leads).verdict == prove_composition(composition).verdict

  schedule = composition.schedule()
  calls: List<PlacedCall> = schedule.calls.map(call => PlacedCall { ..call, position: none })
  words = words_of(calling)
  prove every i, word in words { by_leads.asks_for(word, calls[i], schedule.lead, calls[..i]) } by {
    prove prove_composition(composition).calls[i].spot.lead
      == calls[i].start / schedule.lead.size + 1
    prove composition.asks_for(
      words_of(composition.calling)[i],
      schedule.calls[i],
      schedule.lead,
      schedule.calls[..i],
    )
  }

  prove by_leads.asks_for_all(words, calls, schedule.lead)
  prove by_leads.is_sound()
  other = by_leads.schedule()
  spelling_is_unique(composition.method, schedule.lead, other.lead, composition.bells)
  same_words_same_calls(by_leads, words, calls, other.calls, schedule.lead, calls.size)
  same_rows(schedule, other)
  same_verdict(schedule, other)
}

// They differ at most in what the calls and their positions are named.
spec fn are_alike(a: Schedule, b: Schedule) -> Bool {
  a.bells == b.bells
    and a.lead == b.lead
    and a.calls.size == b.calls.size
    and every i, call in a.calls {
      call.start == b.calls[i].start and call.changes == b.calls[i].changes
    }
}

proof fn same_bell(a: Schedule, b: Schedule, number: Int, place: Int) {
  require are_alike(a, b)
  claim bell_at(a.lead, a.calls, number, place) == bell_at(b.lead, b.calls, number, place)
  decreases max(number, 0)

  if number > 0 {
    prove source_at(a.lead, a.calls, number - 1, place)
      == source_at(b.lead, b.calls, number - 1, place)
    same_bell(a, b, number - 1, source_at(a.lead, a.calls, number - 1, place))
  }
}

proof fn last_row_is_a_repeat(schedule: Schedule) {
  spec rows = ring(schedule).rows
  claim any first in 0..rows.size - 1 { rows[first] == rows[rows.size - 1] }

  if is_rounds(rows[rows.size - 1]) { prove rows[0] == rows[rows.size - 1] }
}

proof fn same_rows(a: Schedule, b: Schedule) {
  require are_alike(a, b)
  claim ring(a).rows == ring(b).rows

  prove every number in 0..min(ring(a).rows.size, ring(b).rows.size) {
    ring(a).rows[number] == ring(b).rows[number]
  } by {
    prove every place in 0..a.bells {
      ring(a).rows[number][place] == ring(b).rows[number][place]
    } by {
      same_bell(a, b, number, place)
    }
  }

  last_row_is_a_repeat(a)
  last_row_is_a_repeat(b)
  prove ring(a).rows.size == ring(b).rows.size
}

proof fn same_loops(a: Schedule, b: Schedule, first: Int, second: Int) {
  require are_alike(a, b)
  claim goes_on_forever(a, first, second) == goes_on_forever(b, first, second)

  prove every later: Int {
    rows_match(a, first + later, second + later) == rows_match(b, first + later, second + later)
  } by {
    prove every place in 0..a.bells {
      bell_at(a.lead, a.calls, first + later, place)
          == bell_at(b.lead, b.calls, first + later, place)
        and bell_at(a.lead, a.calls, second + later, place)
          == bell_at(b.lead, b.calls, second + later, place)
    } by {
      same_bell(a, b, first + later, place)
      same_bell(a, b, second + later, place)
    }
  }
}

proof fn same_spot(a: Schedule, b: Schedule, in_a: Spot, in_b: Spot) {
  require are_alike(a, b), in_a.is_in(a), in_b.is_in(b), in_a.row == in_b.row
  claim in_a == in_b

  fewer = min(in_a.calls_before, in_b.calls_before)
  if fewer < a.calls.size { prove a.calls[fewer].start == b.calls[fewer].start }
}

proof fn same_verdict(a: Schedule, b: Schedule) {
  require are_alike(a, b), ring(a).rows == ring(b).rows
  claim ring(a).verdict == ring(b).verdict

  last = ring(a).rows.size - 1
  prove (every call in a.calls { call.start < last }) == every call in b.calls { call.start < last }
  if ring(a).verdict is :rounds_too_soon(x) and ring(b).verdict is :rounds_too_soon(y) {
    same_spot(a, b, x, y)
  }

  if ring(a).verdict is :repeats(x) | :never_comes_round(x)
      and ring(b).verdict is :repeats(y) | :never_comes_round(y) {
    same_spot(a, b, x.first, y.first)
    same_spot(a, b, x.second, y.second)
    same_loops(a, b, x.first.row, last)
  }
}
