// Lemmas for the claims in calling.stet.

part of calling

// Where the bell in this place was before that many plain leads, from change number `start`.
spec fn leads_back(leads: [Lead], start: Int, times: Int, place: Int) -> Int {
  decreases max(times, 0)

  if times <= 0 { return place }
  leads_back(leads, start, times - 1, plain_origin(leads, start, size_of(leads), place))
}

proof fn plain_leads(schedule: Schedule, start: Int, times: Int, place: Int) {
  spec leads = schedule.order.leads
  spec calls = schedule.calls

  require start >= 0, times >= 0, every call in calls { call.end() <= start }

  claim bell_at(leads, calls, start + times * size_of(leads), place)
    == bell_at(leads, calls, start, leads_back(leads, start, times, place))

  decreases times

  if times > 0 {
    plain_changes(schedule, start, times - 1, size_of(leads), place)
    plain_leads(schedule, start, times - 1, plain_origin(leads, start, size_of(leads), place))
  }
}

proof fn leads_add_up(leads: [Lead], bells: Int, start: Int, a: Int, b: Int, place: Int) {
  require all_leads_fit(leads, bells), 0 <= place < bells, a >= 0, b >= 0
  claim 0 <= leads_back(leads, start, a, place) < bells
  claim leads_back(leads, start, a + b, place)
    == leads_back(leads, start, b, leads_back(leads, start, a, place))
  decreases a

  if a > 0 {
    origin_is_a_place(leads, bells, start, size_of(leads), place)
    leads_add_up(leads, bells, start, a - 1, b, plain_origin(leads, start, size_of(leads), place))
  }
}

// There are only so many places, so after that many leads, each is a repeat of an earlier one.
proof fn places_run_out(leads: [Lead], bells: Int, start: Int, times: Int, place: Int) {
  require all_leads_fit(leads, bells), 0 <= place < bells, times >= bells
  claim any fewer in 0..times {
    leads_back(leads, start, fewer, place) == leads_back(leads, start, times, place)
  }

  tries = range_list(0, bells + 1)
  prove every n in 0..=bells { 0 <= leads_back(leads, start, n, place) < bells } by {
    leads_add_up(leads, bells, start, n, 0, place)
  }

  if tries.all_distinct(n => leads_back(leads, start, n, place)) {
    pigeonhole_in_range(tries, n => leads_back(leads, start, n, place), 0, bells)
  }

  prove every j in 0..=bells {
    every i in 0..j {
      if leads_back(leads, start, i, place) == leads_back(leads, start, j, place) {
        leads_back(leads, start, times - j + i, place) == leads_back(leads, start, times, place)
      }
    }
  } by {
    leads_add_up(leads, bells, start, i, times - j, place)
    leads_add_up(leads, bells, start, j, times - j, place)
  }
}

// A bell that isn't in a place at some point of the lead, within as many leads as there are bells,
// never is.
proof fn search_is_long_enough(
  schedule: Schedule,
  first: Int,
  offset: Int,
  place: Int,
  bell: Int,
  number: Int,
) {
  spec leads = schedule.order.leads
  spec calls = schedule.calls

  require 0 <= first <= number, number % size_of(leads) == offset, 0 <= place < schedule.bells
  require every call in calls { call.end() <= first }
  require every n in first..first + schedule.bells * size_of(leads) {
    if n % size_of(leads) == offset { bell_at(leads, calls, n, place) != bell }
  }

  claim bell_at(leads, calls, number, place) != bell

  decreases number

  if number >= first + schedule.bells * size_of(leads) {
    times = (number - first) / size_of(leads)
    start = number - times * size_of(leads)
    places_run_out(leads, schedule.bells, start, times, place)
    plain_leads(schedule, start, times, place)
    prove every fewer in 0..times {
      bell_at(leads, calls, start, leads_back(leads, start, fewer, place)) != bell
    } by {
      search_is_long_enough(schedule, first, offset, place, bell, start + fewer * size_of(leads))
    }
  }
}

proof fn spaces_are_skipped(calling: [u8], from: Int, to: Int) {
  require 0 <= from <= to <= calling.size, every at in from..to { is_space(calling[at]) }
  claim words_of(calling[from..]) == words_of(calling[to..])
  decreases to - from

  if from < to { spaces_are_skipped(calling, from + 1, to) }
}
