// How a report is worded. Only claims use this, and it shares no code with report.stet. Each
// `describe_x` there is held to the `x_in_words` here.

part of report

spec fn call_in_words(call: CallInTouch) -> [u8] {
  position = if call.position is some(name) { " at ".bytes + name.bytes } else { [] }
  call.name.bytes + position + " in lead " + signed_decimal(call.spot.lead)
}

spec fn calls_in_words(calls: [CallInTouch]) -> [u8] {
  calls.map(call => call_in_words(call)).join(", ")
}

// The name of a lead's method. Leads count from 1.
spec fn name_in(lead: Int, order: Order) -> [u8] {
  if lead < 1 { return [] }
  order.methods[order.indexes[(lead - 1) % order.indexes.size]].name.bytes
}

spec fn change_in_words(spot: Spot, order: Order) -> [u8] {
  method = if order.is_spliced { ", in ".bytes + name_in(spot.lead, order) } else { [] }
  "change ".bytes + signed_decimal(spot.change) + " of lead " + signed_decimal(spot.lead) + method
}

// A row's number, its change, lead and method, and all the calls before it.
spec fn spot_in_words(spot: Spot, calls: [CallInTouch], order: Order) -> [u8] {
  before = calls.first_items(spot.calls_before)
  history = if before.size == 0 {
    "with no calls before it".bytes
  } else {
    "after ".bytes + calls_in_words(before)
  }

  "row ".bytes + signed_decimal(spot.row) + " (" + change_in_words(spot, order) + "), " + history
}

spec fn appearances_in_words(repeat: Repeat, calls: [CallInTouch], order: Order) -> [u8] {
  "First at ".bytes
    + spot_in_words(repeat.first, calls, order)
    + ".\nAgain at "
    + spot_in_words(repeat.second, calls, order)
    + "."
}

// The words are the repeated row, bell by bell, and then where it's rung.
spec fn is_repeat_in_words(
  words: [u8],
  repeat: Repeat,
  rows: [Row],
  calls: [CallInTouch],
  order: Order,
) -> Bool {
  row = rows.get(repeat.first.row) else return false
  row.size <= words.size
    and (every place, bell in row { place_of(words[place]) == bell })
    and words[row.size..] == " is rung twice.\n".bytes + appearances_in_words(repeat, calls, order)
}

spec fn count_in_words(count: MethodCount, order: Order) -> [u8] {
  method = order.methods.get(count.method) else return []
  signed_decimal(count.changes) + " " + method.name.bytes
}

spec fn counts_in_words(splicing: Splicing, order: Order) -> [u8] {
  "\nSpliced: ".bytes
    + splicing.counts.map(count => count_in_words(count, order)).join(", ")
    + "; "
    + signed_decimal(splicing.changes_of_method)
    + if splicing.changes_of_method == 1 { " change of method." } else { " changes of method." }
}

spec fn calls_left_in_words(spot: Spot, calls: [CallInTouch]) -> [u8] {
  if spot.calls_before >= calls.size { return [] }
  "\nStill to be called: ".bytes + calls_in_words(calls[spot.calls_before..]) + "."
}

spec fn lead_in_words(lead: Int, order: Order) -> [u8] {
  name_in(lead, order) + " in lead " + signed_decimal(lead)
}

spec fn parts_in_words(first: Int, last: Int) -> [[u8]] {
  if first > last { return [] }
  if first == last { return ["part ".bytes + signed_decimal(last)] }
  ["parts ".bytes + signed_decimal(first) + " to " + signed_decimal(last)]
}

// The leads that are left in the spot's own part, and then the later parts.
spec fn leads_left_in_words(spot: Spot, schedule: Schedule) -> [u8] {
  size = schedule.order.leads.size
  parts = schedule.parts.times_through_order()
  if spot.lead >= size * parts { return [] }
  part = (spot.lead - 1) / size + 1
  leads = range_list(spot.lead + 1, part * size + 1)
  left = leads.map(lead => lead_in_words(lead, schedule.order)) + parts_in_words(part + 1, parts)

  "\nStill to be rung: ".bytes + left.join(", ") + "."
}

// A pass gives its length, and any counts. A failure says which kind it is, and shows where, with
// no call, lead or part left out or added.
pub spec fn Report.is_explained(self, schedule: Schedule) -> Bool {
  order = schedule.order
  words = @explanation.bytes
  match @verdict {
    :passes => words.starts_with(
      "Passes: it comes round after ".bytes + signed_decimal(@rows.size - 1) + " changes"
    ) and if @splicing is some(splicing) { words.ends_with(counts_in_words(splicing, order)) }
    :repeats(repeat) => words.strip_prefix("Fails: ") is some(rest)
      and is_repeat_in_words(rest, repeat, @rows, @calls, order)
    :never_comes_round(repeat) => words.strip_prefix("Fails: it never comes round, and ")
        is some(rest)
      and is_repeat_in_words(rest, repeat, @rows, @calls, order)
    :rounds_too_soon(spot) => spot.calls_before <= @calls.size
      and words.starts_with("Fails: it comes round too soon.")
      and words.ends_with(
        spot_in_words(spot, @calls, order)
          + "."
          + calls_left_in_words(spot, @calls)
          + leads_left_in_words(spot, schedule)
      )
  }
}
