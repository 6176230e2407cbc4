// What the caller gets back for a composition that could be rung, with the verdict in words.

import ./change { Row, has_symbols, row_text }
import ./notation_spec { place_of }
import ./schedule { Schedule }
import ./splicing { Splicing }
import ./touch { Repeat, Spot, Verdict, locate, ring }

// One of the calling's calls, and the first row that it affects.
pub data CallInTouch {
  name: Text,
  // The name of its calling position, unless it was placed by a lead's number.
  position: Text?,
  spot: Spot,
}

pub data Report {
  // From the opening rounds to the row that settles the verdict. Each lists its bells, from 1.
  rows: List<Row>,
  // All of the calling's calls in order, including any that fall after the last row.
  calls: List<CallInTouch>,
  verdict: Verdict,
  // The verdict, in a few lines for a conductor to read.
  explanation: Text,
  // The leads and the methods that were rung, whatever the verdict. It's none unless it's spliced.
  splicing: Splicing?,
}

spec fn mention(call: CallInTouch) -> [u8] {
  position = if call.position is some(name) { " at ".bytes + name.bytes } else { [] }
  call.name.bytes + position + " in lead " + signed_decimal(call.spot.lead)
}

spec fn mention_all(calls: [CallInTouch]) -> [u8] { calls.map(call => mention(call)).join(", ") }

// A row's number, its change and lead, and all the calls before it.
spec fn account_of(spot: Spot, calls: [CallInTouch]) -> [u8] {
  before = calls.first_items(spot.calls_before)
  history = if before.size == 0 {
    "with no calls before it".bytes
  } else {
    "after ".bytes + mention_all(before)
  }

  "row ".bytes
    + signed_decimal(spot.row)
    + " (change "
    + signed_decimal(spot.change)
    + " of lead "
    + signed_decimal(spot.lead)
    + "), "
    + history
}

spec fn both_appearances(repeat: Repeat, calls: [CallInTouch]) -> [u8] {
  "First at ".bytes
    + account_of(repeat.first, calls)
    + ".\nAgain at "
    + account_of(repeat.second, calls)
    + "."
}

// The words are the repeated row, bell by bell, and then where it's rung.
spec fn shows_repeat(words: [u8], repeat: Repeat, rows: [Row], calls: [CallInTouch]) -> Bool {
  row = rows.get(repeat.first.row) else return false
  row.size <= words.size
    and (every place, bell in row { place_of(words[place]) == bell })
    and words[row.size..] == " is rung twice.\n".bytes + both_appearances(repeat, calls)
}

// A pass gives its length. A failure says which kind it is, and shows where, with no call left out
// or added.
pub spec fn Report.is_explained(self) -> Bool {
  words = @explanation.bytes
  match @verdict {
    :passes => words.starts_with(
      "Passes: it comes round after ".bytes + signed_decimal(@rows.size - 1) + " changes"
    )
    :repeats(repeat) =>
      words.strip_prefix("Fails: ") is some(rest) and shows_repeat(rest, repeat, @rows, @calls)
    :never_comes_round(repeat) => words.strip_prefix("Fails: it never comes round, and ")
        is some(rest)
      and shows_repeat(rest, repeat, @rows, @calls)
    :rounds_too_soon(spot) => spot.calls_before <= @calls.size
      and words.starts_with("Fails: it comes round too soon.")
      and words.ends_with(
        account_of(spot, @calls)
          + ".\nStill to be called: "
          + mention_all(@calls[spot.calls_before..])
          + "."
      )
  }
}

// Rings the schedule, and reports on it.
pub fn Report.new(schedule: Schedule) -> Report {
  claim result.is_explained()

  touch = ring(schedule)
  calls = schedule.calls.map(call => {
    CallInTouch { name: call.name, position: call.position, spot: locate(schedule, call.start + 1) }
  })

  order = schedule.order
  splicing: Splicing? = if order.is_spliced { Splicing(order, touch.rows.size - 1) } else { none }

  explanation = match touch.verdict {
    :passes => {
      end = locate(schedule, touch.rows.size - 1)
      "Passes: it comes round after {end.row} changes, at {in_lead(end)}, with no row repeated."
    }
    :repeats(repeat) => "Fails: {describe_repeat(repeat, touch.rows, calls)}"
    :never_comes_round(repeat) => {
      "Fails: it never comes round, and {describe_repeat(repeat, touch.rows, calls)}"
    }
    :rounds_too_soon(spot) => """
      Fails: it comes round too soon.
      Rounds is at {describe_spot(spot, calls)}.
      Still to be called: {list_calls(calls[spot.calls_before..])}.
      """
  }

  Report { rows: touch.rows, calls, verdict: touch.verdict, explanation, splicing }
}

fn describe_repeat(repeat: Repeat, rows: [Row], calls: [CallInTouch]) -> Text {
  proved require repeat.first.row < rows.size, has_symbols(rows[repeat.first.row])
  require repeat.first.calls_before <= calls.size, repeat.second.calls_before <= calls.size
  claim shows_repeat(result.bytes, repeat, rows, calls)

  """
    {row_text(rows[repeat.first.row])} is rung twice.
    First at {describe_spot(repeat.first, calls)}.
    Again at {describe_spot(repeat.second, calls)}.
    """
}

fn describe_spot(spot: Spot, calls: [CallInTouch]) -> Text {
  require spot.calls_before <= calls.size
  claim result.bytes == account_of(spot, calls)

  before = calls[..spot.calls_before]
  history = if before.is_empty() { "with no calls before it" } else { "after {list_calls(before)}" }
  "row {spot.row} ({in_lead(spot)}), {history}"
}

fn in_lead(spot: Spot) -> Text { "change {spot.change} of lead {spot.lead}" }

fn list_calls(calls: [CallInTouch]) -> Text {
  claim result.bytes == mention_all(calls)

  calls
    .map(call => match call.position {
      some(position) => "{call.name} at {position} in lead {call.spot.lead}"
      none => "{call.name} in lead {call.spot.lead}"
    })
    .join(", ")
}
