// Lemmas for the claims in calling.stet.

part of calling

// Where the bell in this place was before that many plain leads, from change number `start`.
spec fn leads_back(lead: [Change], start: Int, leads: Int, place: Int) -> Int {
  decreases max(leads, 0)

  if leads <= 0 { return place }
  leads_back(lead, start, leads - 1, plain_origin(lead, start, lead.size, place))
}

proof fn plain_leads(schedule: Schedule, start: Int, leads: Int, place: Int) {
  spec lead = schedule.lead
  spec calls = schedule.calls

  require start >= 0, leads >= 0, every call in calls { call.end() <= start }

  claim bell_at(lead, calls, start + leads * lead.size, place)
    == bell_at(lead, calls, start, leads_back(lead, start, leads, place))

  decreases leads

  if leads > 0 {
    plain_changes(schedule, start, leads - 1, lead.size, place)
    plain_leads(schedule, start, leads - 1, plain_origin(lead, start, lead.size, place))
  }
}

proof fn leads_add_up(lead: [Change], bells: Int, start: Int, a: Int, b: Int, place: Int) {
  require all_fit(lead, bells), 0 <= place < bells, a >= 0, b >= 0
  claim 0 <= leads_back(lead, start, a, place) < bells
  claim leads_back(lead, start, a + b, place)
    == leads_back(lead, start, b, leads_back(lead, start, a, place))
  decreases a

  if a > 0 {
    origin_is_a_place(lead, bells, start, lead.size, place)
    leads_add_up(lead, bells, start, a - 1, b, plain_origin(lead, start, lead.size, place))
  }
}

// There are only so many places, so after that many leads, each is a repeat of an earlier one.
proof fn places_run_out(lead: [Change], bells: Int, start: Int, leads: Int, place: Int) {
  require all_fit(lead, bells), 0 <= place < bells, leads >= bells
  claim any fewer in 0..leads {
    leads_back(lead, start, fewer, place) == leads_back(lead, start, leads, place)
  }

  tries = range_list(0, bells + 1)
  prove every n in 0..=bells { 0 <= leads_back(lead, start, n, place) < bells } by {
    leads_add_up(lead, bells, start, n, 0, place)
  }

  if tries.all_distinct(n => leads_back(lead, start, n, place)) {
    pigeonhole_in_range(tries, n => leads_back(lead, start, n, place), 0, bells)
  }

  prove every j in 0..=bells {
    every i in 0..j {
      if leads_back(lead, start, i, place) == leads_back(lead, start, j, place) {
        leads_back(lead, start, leads - j + i, place) == leads_back(lead, start, leads, place)
      }
    }
  } by {
    leads_add_up(lead, bells, start, i, leads - j, place)
    leads_add_up(lead, bells, start, j, leads - j, place)
  }
}

// A bell that isn't in a place at some point of the lead, within as many leads as there are bells,
// never is.
proof fn search_is_long_enough(
  schedule: Schedule,
  first: Int,
  offset: Int,
  place: Int,
  bell: Int,
  number: Int,
) {
  spec lead = schedule.lead
  spec calls = schedule.calls

  require 0 <= first <= number, number % lead.size == offset, 0 <= place < schedule.bells
  require every call in calls { call.end() <= first }
  require every n in first..first + schedule.bells * lead.size {
    if n % lead.size == offset { bell_at(lead, calls, n, place) != bell }
  }

  claim bell_at(lead, calls, number, place) != bell

  decreases number

  if number >= first + schedule.bells * lead.size {
    leads = (number - first) / lead.size
    start = number - leads * lead.size
    places_run_out(lead, schedule.bells, start, leads, place)
    plain_leads(schedule, start, leads, place)
    prove every fewer in 0..leads {
      bell_at(lead, calls, start, leads_back(lead, start, fewer, place)) != bell
    } by {
      search_is_long_enough(schedule, first, offset, place, bell, start + fewer * lead.size)
    }
  }
}

proof fn spaces_are_skipped(calling: [u8], from: Int, to: Int) {
  require 0 <= from <= to <= calling.size, every at in from..to { is_space(calling[at]) }
  claim words_of(calling[from..]) == words_of(calling[to..])
  decreases to - from

  if from < to { spaces_are_skipped(calling, from + 1, to) }
}
