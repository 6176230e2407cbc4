// What the caller gets back for a composition that could be rung, with the verdict in words.

part report_spec

import ./change { Row, has_symbols, row_text }
import ./notation_spec { place_of }
import ./order { Order }
import ./schedule { Schedule }
import ./splicing { MethodCount, Splicing }
import ./touch { Repeat, Spot, Verdict, locate, ring }

// One of the calling's calls, and the first row that it affects.
pub data CallInTouch {
  name: Text,
  // The name of its calling position, unless it was placed by a lead's number.
  position: Text?,
  spot: Spot,
}

pub data Report {
  // From the opening rounds to the row that settles the verdict. Each lists its bells, from 1.
  rows: List<Row>,
  // All of the calling's calls in order, including any that fall after the last row.
  calls: List<CallInTouch>,
  verdict: Verdict,
  // The verdict, in a few lines for a conductor to read.
  explanation: Text,
  // The leads and the methods that were rung, whatever the verdict. It's none unless it's spliced.
  splicing: Splicing?,
}

// Rings the schedule, and reports on it.
pub fn Report.new(schedule: Schedule) -> Report {
  claim result.is_explained(schedule)

  touch = ring(schedule)
  calls = schedule.calls.map(call => {
    CallInTouch { name: call.name, position: call.position, spot: locate(schedule, call.start + 1) }
  })

  order = schedule.order
  splicing: Splicing? = if order.is_spliced { Splicing(order, touch.rows.size - 1) } else { none }

  explanation = match touch.verdict {
    :passes => {
      end = locate(schedule, touch.rows.size - 1)
      length = "{end.row} changes, at {describe_change(end, order)}"
      counts = if splicing is some(summary) { describe_counts(summary, order) } else { "" }
      "Passes: it comes round after {length}, with no row repeated.{counts}"
    }
    :repeats(repeat) => "Fails: {describe_repeat(repeat, touch.rows, calls, order)}"
    :never_comes_round(repeat) => {
      "Fails: it never comes round, and {describe_repeat(repeat, touch.rows, calls, order)}"
    }
    :rounds_too_soon(spot) => {
      left = "{describe_calls_left(spot, calls)}{describe_leads_left(spot, schedule)}"
      "Fails: it comes round too soon.\nRounds is at {describe_spot(spot, calls, order)}.{left}"
    }
  }

  Report { rows: touch.rows, calls, verdict: touch.verdict, explanation, splicing }
}

fn describe_repeat(repeat: Repeat, rows: [Row], calls: [CallInTouch], order: Order) -> Text {
  proved require repeat.first.row < rows.size, has_symbols(rows[repeat.first.row])
  require repeat.first.calls_before <= calls.size, repeat.second.calls_before <= calls.size
  require repeat.first.lead >= 1, repeat.second.lead >= 1
  claim is_repeat_in_words(result.bytes, repeat, rows, calls, order)

  """
    {row_text(rows[repeat.first.row])} is rung twice.
    First at {describe_spot(repeat.first, calls, order)}.
    Again at {describe_spot(repeat.second, calls, order)}.
    """
}

fn describe_spot(spot: Spot, calls: [CallInTouch], order: Order) -> Text {
  require spot.calls_before <= calls.size, spot.lead >= 1
  claim result.bytes == spot_in_words(spot, calls, order)

  before = calls[..spot.calls_before]
  history = if before.is_empty() {
    "with no calls before it"
  } else {
    "after {describe_calls(before)}"
  }

  "row {spot.row} ({describe_change(spot, order)}), {history}"
}

fn describe_change(spot: Spot, order: Order) -> Text {
  require spot.lead >= 1
  claim result.bytes == change_in_words(spot, order)

  method = if order.is_spliced { ", in {order.name_of(spot.lead - 1)}" } else { "" }
  "change {spot.change} of lead {spot.lead}{method}"
}

fn describe_calls(calls: [CallInTouch]) -> Text {
  claim result.bytes == calls_in_words(calls)

  calls
    .map(call => match call.position {
      some(position) => "{call.name} at {position} in lead {call.spot.lead}"
      none => "{call.name} in lead {call.spot.lead}"
    })
    .join(", ")
}

// This and the next two each give a line to add to an explanation, or nothing if it isn't needed.
fn describe_calls_left(spot: Spot, calls: [CallInTouch]) -> Text {
  require spot.calls_before <= calls.size
  claim result.bytes == calls_left_in_words(spot, calls)

  left = calls[spot.calls_before..]
  if left.is_empty() { "" } else { "\nStill to be called: {describe_calls(left)}." }
}

fn describe_leads_left(spot: Spot, schedule: Schedule) -> Text {
  require spot.lead >= 1
  claim result.bytes == leads_left_in_words(spot, schedule)

  due = schedule.parts.still_due(schedule.order, spot.lead)
  if due.leads == 0 and due.parts == 0 { return "" }
  var left = List.filled_by(due.leads, i => {
    "{schedule.order.name_of(spot.lead + i)} in lead {spot.lead + i + 1}"
  })

  last = schedule.parts.count()
  if due.parts == 1 { left.push("part {last}") }
  if due.parts > 1 { left.push("parts {last - due.parts + 1} to {last}") }
  "\nStill to be rung: {left.join(", ")}."
}

fn describe_counts(splicing: Splicing, order: Order) -> Text {
  proved require every count in splicing.counts { count.method < order.methods.size }
  claim result.bytes == counts_in_words(splicing, order)

  counts = splicing.counts.map(count => "{count.changes} {order.methods[count.method].name}")
  noun = if splicing.changes_of_method == 1 { "change" } else { "changes" }
  "\nSpliced: {counts.join(", ")}; {splicing.changes_of_method} {noun} of method."
}
