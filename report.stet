// What the caller gets back for a composition that could be rung, with the verdict in words.

import ./change { Row, has_symbols, row_text }
import ./notation_spec { place_of }
import ./order { Order }
import ./schedule { Schedule }
import ./splicing { MethodCount, Splicing }
import ./touch { Repeat, Spot, Verdict, locate, ring }

// One of the calling's calls, and the first row that it affects.
pub data CallInTouch {
  name: Text,
  // The name of its calling position, unless it was placed by a lead's number.
  position: Text?,
  spot: Spot,
}

pub data Report {
  // From the opening rounds to the row that settles the verdict. Each lists its bells, from 1.
  rows: List<Row>,
  // All of the calling's calls in order, including any that fall after the last row.
  calls: List<CallInTouch>,
  verdict: Verdict,
  // The verdict, in a few lines for a conductor to read.
  explanation: Text,
  // The leads and the methods that were rung, whatever the verdict. It's none unless it's spliced.
  splicing: Splicing?,
}

spec fn mention(call: CallInTouch) -> [u8] {
  position = if call.position is some(name) { " at ".bytes + name.bytes } else { [] }
  call.name.bytes + position + " in lead " + signed_decimal(call.spot.lead)
}

spec fn mention_all(calls: [CallInTouch]) -> [u8] { calls.map(call => mention(call)).join(", ") }

// The name of a lead's method. Leads count from 1.
spec fn name_in(lead: Int, order: Order) -> [u8] {
  if lead < 1 { return [] }
  order.methods[order.indexes[(lead - 1) % order.indexes.size]].name.bytes
}

spec fn spot_in_words(spot: Spot, order: Order) -> [u8] {
  method = if order.is_spliced { ", in ".bytes + name_in(spot.lead, order) } else { [] }
  "change ".bytes + signed_decimal(spot.change) + " of lead " + signed_decimal(spot.lead) + method
}

// A row's number, its change, lead and method, and all the calls before it.
spec fn account_of(spot: Spot, calls: [CallInTouch], order: Order) -> [u8] {
  before = calls.first_items(spot.calls_before)
  history = if before.size == 0 {
    "with no calls before it".bytes
  } else {
    "after ".bytes + mention_all(before)
  }

  "row ".bytes + signed_decimal(spot.row) + " (" + spot_in_words(spot, order) + "), " + history
}

spec fn both_appearances(repeat: Repeat, calls: [CallInTouch], order: Order) -> [u8] {
  "First at ".bytes
    + account_of(repeat.first, calls, order)
    + ".\nAgain at "
    + account_of(repeat.second, calls, order)
    + "."
}

// The words are the repeated row, bell by bell, and then where it's rung.
spec fn shows_repeat(
  words: [u8],
  repeat: Repeat,
  rows: [Row],
  calls: [CallInTouch],
  order: Order,
) -> Bool {
  row = rows.get(repeat.first.row) else return false
  row.size <= words.size
    and (every place, bell in row { place_of(words[place]) == bell })
    and words[row.size..] == " is rung twice.\n".bytes + both_appearances(repeat, calls, order)
}

spec fn count_in_words(count: MethodCount, order: Order) -> [u8] {
  method = order.methods.get(count.method) else return []
  signed_decimal(count.changes) + " " + method.name.bytes
}

spec fn counts_line(splicing: Splicing, order: Order) -> [u8] {
  "\nSpliced: ".bytes
    + splicing.counts.map(count => count_in_words(count, order)).join(", ")
    + "; "
    + signed_decimal(splicing.changes_of_method)
    + if splicing.changes_of_method == 1 { " change of method." } else { " changes of method." }
}

spec fn calls_left_line(spot: Spot, calls: [CallInTouch]) -> [u8] {
  if spot.calls_before >= calls.size { return [] }
  "\nStill to be called: ".bytes + mention_all(calls[spot.calls_before..]) + "."
}

spec fn lead_in_words(lead: Int, order: Order) -> [u8] {
  name_in(lead, order) + " in lead " + signed_decimal(lead)
}

spec fn parts_in_words(first: Int, last: Int) -> [[u8]] {
  if first > last { return [] }
  if first == last { return ["part ".bytes + signed_decimal(last)] }
  ["parts ".bytes + signed_decimal(first) + " to " + signed_decimal(last)]
}

// The leads that are left in the spot's own part, and then the later parts.
spec fn leads_left_line(spot: Spot, schedule: Schedule) -> [u8] {
  size = schedule.order.leads.size
  parts = schedule.parts.times_through_order()
  if spot.lead >= size * parts { return [] }
  part = (spot.lead - 1) / size + 1
  leads = range_list(spot.lead + 1, part * size + 1)
  left = leads.map(lead => lead_in_words(lead, schedule.order)) + parts_in_words(part + 1, parts)

  "\nStill to be rung: ".bytes + left.join(", ") + "."
}

// A pass gives its length, and any counts. A failure says which kind it is, and shows where, with
// no call, lead or part left out or added.
pub spec fn Report.is_explained(self, schedule: Schedule) -> Bool {
  order = schedule.order
  words = @explanation.bytes
  match @verdict {
    :passes => words.starts_with(
      "Passes: it comes round after ".bytes + signed_decimal(@rows.size - 1) + " changes"
    ) and if @splicing is some(splicing) { words.ends_with(counts_line(splicing, order)) }
    :repeats(repeat) => words.strip_prefix("Fails: ") is some(rest)
      and shows_repeat(rest, repeat, @rows, @calls, order)
    :never_comes_round(repeat) => words.strip_prefix("Fails: it never comes round, and ")
        is some(rest)
      and shows_repeat(rest, repeat, @rows, @calls, order)
    :rounds_too_soon(spot) => spot.calls_before <= @calls.size
      and words.starts_with("Fails: it comes round too soon.")
      and words.ends_with(
        account_of(spot, @calls, order)
          + "."
          + calls_left_line(spot, @calls)
          + leads_left_line(spot, schedule)
      )
  }
}

// Rings the schedule, and reports on it.
pub fn Report.new(schedule: Schedule) -> Report {
  claim result.is_explained(schedule)

  touch = ring(schedule)
  calls = schedule.calls.map(call => {
    CallInTouch { name: call.name, position: call.position, spot: locate(schedule, call.start + 1) }
  })

  order = schedule.order
  splicing: Splicing? = if order.is_spliced { Splicing(order, touch.rows.size - 1) } else { none }

  explanation = match touch.verdict {
    :passes => {
      end = locate(schedule, touch.rows.size - 1)
      length = "{end.row} changes, at {in_lead(end, order)}"
      counts = if splicing is some(summary) { list_counts(summary, order) } else { "" }
      "Passes: it comes round after {length}, with no row repeated.{counts}"
    }
    :repeats(repeat) => "Fails: {describe_repeat(repeat, touch.rows, calls, order)}"
    :never_comes_round(repeat) => {
      "Fails: it never comes round, and {describe_repeat(repeat, touch.rows, calls, order)}"
    }
    :rounds_too_soon(spot) => {
      left = "{list_calls_left(spot, calls)}{list_leads_left(spot, schedule)}"
      "Fails: it comes round too soon.\nRounds is at {describe_spot(spot, calls, order)}.{left}"
    }
  }

  Report { rows: touch.rows, calls, verdict: touch.verdict, explanation, splicing }
}

fn describe_repeat(repeat: Repeat, rows: [Row], calls: [CallInTouch], order: Order) -> Text {
  proved require repeat.first.row < rows.size, has_symbols(rows[repeat.first.row])
  require repeat.first.calls_before <= calls.size, repeat.second.calls_before <= calls.size
  require repeat.first.lead >= 1, repeat.second.lead >= 1
  claim shows_repeat(result.bytes, repeat, rows, calls, order)

  """
    {row_text(rows[repeat.first.row])} is rung twice.
    First at {describe_spot(repeat.first, calls, order)}.
    Again at {describe_spot(repeat.second, calls, order)}.
    """
}

fn describe_spot(spot: Spot, calls: [CallInTouch], order: Order) -> Text {
  require spot.calls_before <= calls.size, spot.lead >= 1
  claim result.bytes == account_of(spot, calls, order)

  before = calls[..spot.calls_before]
  history = if before.is_empty() { "with no calls before it" } else { "after {list_calls(before)}" }
  "row {spot.row} ({in_lead(spot, order)}), {history}"
}

fn in_lead(spot: Spot, order: Order) -> Text {
  require spot.lead >= 1
  claim result.bytes == spot_in_words(spot, order)

  method = if order.is_spliced { ", in {order.name_of(spot.lead - 1)}" } else { "" }
  "change {spot.change} of lead {spot.lead}{method}"
}

fn list_calls(calls: [CallInTouch]) -> Text {
  claim result.bytes == mention_all(calls)

  calls
    .map(call => match call.position {
      some(position) => "{call.name} at {position} in lead {call.spot.lead}"
      none => "{call.name} in lead {call.spot.lead}"
    })
    .join(", ")
}

// This and the next two each give a line to add to an explanation, or nothing if it isn't needed.
fn list_calls_left(spot: Spot, calls: [CallInTouch]) -> Text {
  require spot.calls_before <= calls.size
  claim result.bytes == calls_left_line(spot, calls)

  left = calls[spot.calls_before..]
  if left.is_empty() { "" } else { "\nStill to be called: {list_calls(left)}." }
}

fn list_leads_left(spot: Spot, schedule: Schedule) -> Text {
  require spot.lead >= 1
  claim result.bytes == leads_left_line(spot, schedule)

  due = schedule.parts.still_due(schedule.order, spot.lead)
  var left = List.filled_by(due.leads, i => {
    "{schedule.order.name_of(spot.lead + i)} in lead {spot.lead + i + 1}"
  })

  last = schedule.parts.count()
  if due.parts == 1 { left.push("part {last}") }
  if due.parts > 1 { left.push("parts {last - due.parts + 1} to {last}") }
  if left.is_empty() { "" } else { "\nStill to be rung: {left.join(", ")}." }
}

fn list_counts(splicing: Splicing, order: Order) -> Text {
  proved require every count in splicing.counts { count.method < order.methods.size }
  claim result.bytes == counts_line(splicing, order)

  counts = splicing.counts.map(count => "{count.changes} {order.methods[count.method].name}")
  noun = if splicing.changes_of_method == 1 { "change" } else { "changes" }
  "\nSpliced: {counts.join(", ")}; {splicing.changes_of_method} {noun} of method."
}
