// Lemmas for the claims in calling.stet.

part of calling

// Where the bell in this place was before that many times through the order, from change number
// `start`.
spec fn origin_after_times(leads: [Lead], start: Int, times: Int, place: Int) -> Int {
  decreases max(times, 0)

  if times <= 0 { return place }
  origin_after_times(
    leads,
    start,
    times - 1,
    plain_origin(leads, start, change_count_of(leads), place),
  )
}

// With no calls left, the bells are just where that many times through the order would take them.
proof fn plain_times(schedule: Schedule, start: Int, times: Int, place: Int) {
  spec leads = schedule.order.leads
  spec calls = schedule.calls

  require start >= 0, times >= 0, every call in calls { call.end() <= start }

  claim bell_at(leads, calls, start + times * change_count_of(leads), place)
    == bell_at(leads, calls, start, origin_after_times(leads, start, times, place))

  decreases times

  if times > 0 {
    plain_changes(schedule, start, times - 1, change_count_of(leads), place)
    plain_times(
      schedule,
      start,
      times - 1,
      plain_origin(leads, start, change_count_of(leads), place),
    )
  }
}

proof fn times_add_up(leads: [Lead], bells: Int, start: Int, a: Int, b: Int, place: Int) {
  require all_leads_fit(leads, bells), 0 <= place < bells, a >= 0, b >= 0
  claim 0 <= origin_after_times(leads, start, a, place) < bells
  claim origin_after_times(leads, start, a + b, place)
    == origin_after_times(leads, start, b, origin_after_times(leads, start, a, place))
  decreases a

  if a > 0 {
    origin_is_a_place(leads, bells, start, change_count_of(leads), place)
    times_add_up(
      leads,
      bells,
      start,
      a - 1,
      b,
      plain_origin(leads, start, change_count_of(leads), place),
    )
  }
}

// There are only so many places, so after that many times, each is a repeat of an earlier one.
proof fn places_run_out(leads: [Lead], bells: Int, start: Int, times: Int, place: Int) {
  require all_leads_fit(leads, bells), 0 <= place < bells, times >= bells
  claim any fewer in 0..times {
    origin_after_times(leads, start, fewer, place) == origin_after_times(leads, start, times, place)
  }

  tries = range_list(0, bells + 1)
  prove every n in 0..=bells { 0 <= origin_after_times(leads, start, n, place) < bells } by {
    times_add_up(leads, bells, start, n, 0, place)
  }

  if tries.all_distinct(n => origin_after_times(leads, start, n, place)) {
    pigeonhole_in_range(tries, n => origin_after_times(leads, start, n, place), 0, bells)
  }

  prove every j in 0..=bells {
    every i in 0..j {
      if origin_after_times(leads, start, i, place) == origin_after_times(leads, start, j, place) {
        origin_after_times(leads, start, times - j + i, place)
          == origin_after_times(leads, start, times, place)
      }
    }
  } by {
    times_add_up(leads, bells, start, i, times - j, place)
    times_add_up(leads, bells, start, j, times - j, place)
  }
}

// A bell that isn't in a place at any of a call's chances, within as many times through the order
// as there are bells, never is.
proof fn search_is_long_enough(
  schedule: Schedule,
  part: Part,
  call: KnownCall,
  place: Int,
  bell: Int,
  number: Int,
) {
  spec leads = schedule.order.leads
  spec calls = schedule.calls
  spec end = max(schedule.end_of_calls(), start_of(leads, part.first_lead))
  spec size = change_count_of(leads)

  require can_begin_at(call, number, schedule, part), 0 <= place < schedule.bells
  require every n in end..end + schedule.bells * size {
    if can_begin_at(call, n, schedule, part) { bell_at(leads, calls, n, place) != bell }
  }

  claim bell_at(leads, calls, number, place) != bell

  decreases number

  lead_has_begun(schedule.order, part.first_lead, number)
  start = number - schedule.bells * size
  if start >= end {
    places_run_out(leads, schedule.bells, start, schedule.bells, place)
    plain_times(schedule, start, schedule.bells, place)
    changes_repeat(schedule.order, start, schedule.bells)
    prove every fewer in 0..schedule.bells {
      bell_at(leads, calls, start, origin_after_times(leads, start, fewer, place)) != bell
    } by {
      changes_repeat(schedule.order, start, fewer)
      lead_has_begun(schedule.order, part.first_lead, start + fewer * size)
      search_is_long_enough(schedule, part, call, place, bell, start + fewer * size)
    }
  }
}

proof fn each_part_has_the_words(words: [[u8]], times: Int, part: Int, index: Int) {
  require 0 <= part < times, 0 <= index < words.size
  claim part * words.size + index < repeated(words, times).size
  claim repeated(words, times)[part * words.size + index] == words[index]
  decreases times

  if part < times - 1 { each_part_has_the_words(words, times - 1, part, index) }
}

// The part is the one that comes after these calls.
spec fn part_follows(
  part: Part,
  source: Composition,
  leads: [Lead],
  earlier: [PlacedCall],
) -> Bool {
  count = words_of(source.calling).size
  part.index < source.part_count()
    and earlier.size == part.index * count
    and if count > 0 { part.first_lead == source.first_lead(leads, earlier) }
}

// Until all of its words have been called, the next call is in the same part.
proof fn part_goes_on(
  source: Composition,
  part: Part,
  leads: [Lead],
  earlier: [PlacedCall],
  calls: [PlacedCall],
) {
  spec words = words_of(source.calling)
  spec done = calls.size - earlier.size

  require part_follows(part, source, leads, earlier)
  require 0 <= done < words.size, calls[..earlier.size] == earlier

  claim calls.size < source.all_words().size and source.all_words()[calls.size] == words[done]
  claim source.first_lead(leads, calls) == part.first_lead

  each_part_has_the_words(words, source.part_count(), part.index, done)
}

// What the words ask for in one part is what the whole calling asks for there.
proof fn part_is_called(
  source: Composition,
  part: Part,
  leads: [Lead],
  earlier: [PlacedCall],
  calls: [PlacedCall],
) {
  spec words = words_of(source.calling)
  spec all = source.all_words()
  spec done = calls.size - earlier.size

  require part_follows(part, source, leads, earlier),
    part_adds(part, source, words, leads, earlier, calls)
  require earlier.size <= all.size, source.asks_for_all(all[..earlier.size], earlier, leads)

  claim calls.size <= all.size and source.asks_for_all(all[..calls.size], calls, leads)
  claim if done < words.size {
    calls.size < all.size
      and all[calls.size] == words[done]
      and source.first_lead(leads, calls) == part.first_lead
  }

  prove every i, call in calls {
    source.asks_for(all[i], call, leads, calls[..i], source.first_lead(leads, calls[..i]))
  } by {
    if i >= earlier.size { part_goes_on(source, part, leads, earlier, calls[..i]) }
  }
}

// These are the only changes that the notation of the call with this name could mean.
proof fn call_has_one_meaning(source: Composition, name: [u8], known: [Change]) {
  require every written in source.calls {
    if written.name == name { spells(written.notation, known, source.bells) }
  }

  claim every changes: List<Change> {
    every written in source.calls {
      if written.name == name and spells(written.notation, changes, source.bells) {
        changes == known
      }
    }
  } by {
    spelling_is_unique(written.notation, changes, known, source.bells)
  }
}

// The row that the last call leads to comes from the one where it begins, without that call.
proof fn last_call_is_rung(schedule: Schedule, row: [u8]) {
  require schedule.calls.size > 0, row.size == schedule.bells

  spec last = schedule.calls.size - 1
  spec call = schedule.calls[last]

  require every place, bell in row {
    bell == bell_at(
      schedule.order.leads,
      schedule.calls[..last],
      call.start,
      origin_of(call.changes, place),
    )
  }

  claim is_row(row, schedule, schedule.end_of_calls())

  prove every place, bell in row {
    bell == bell_at(schedule.order.leads, schedule.calls, call.end(), place)
  } by {
    call_is_rung(schedule, last, call.changes.size, place)
  }
}
