// What the caller gets back for a composition that could be rung, with the verdict in words.

import ./change { Row, has_symbols, row_text }
import ./schedule { Schedule }
import ./touch { Repeat, Spot, Verdict, locate, ring }

// One of the calling's calls, and the first row that it affects.
pub data CallInTouch {
  name: Text,
  // The name of its calling position, unless it was placed by a lead's number.
  position: Text?,
  spot: Spot,
}

pub data Report {
  // From the opening rounds to the row that settles the verdict. Each lists its bells, from 1.
  rows: List<Row>,
  // All of the calling's calls in order, including any that fall after the last row.
  calls: List<CallInTouch>,
  verdict: Verdict,
  // The verdict, in a few lines for a conductor to read.
  explanation: Text,
}

// Rings the schedule, and reports on it.
pub fn Report.new(schedule: Schedule) -> Report {
  touch = ring(schedule)
  calls = schedule.calls.map(call => {
    CallInTouch { name: call.name, position: call.position, spot: locate(schedule, call.start + 1) }
  })

  explanation = match touch.verdict {
    :passes => {
      end = locate(schedule, touch.rows.size - 1)
      "Passes: it comes round after {end.row} changes, at {in_lead(end)}, with no row repeated."
    }
    :repeats(repeat) => "Fails: {describe_repeat(repeat, touch.rows, calls)}"
    :never_comes_round(repeat) => {
      "Fails: it never comes round, and {describe_repeat(repeat, touch.rows, calls)}"
    }
    :rounds_too_soon(spot) => """
      Fails: it comes round too soon.
      Rounds is at {describe_spot(spot, calls)}.
      Still to be called: {list_calls(calls[spot.calls_before..])}.
      """
  }

  Report { rows: touch.rows, calls, verdict: touch.verdict, explanation }
}

fn describe_repeat(repeat: Repeat, rows: [Row], calls: [CallInTouch]) -> Text {
  require repeat.first.row < rows.size, has_symbols(rows[repeat.first.row])
  require repeat.first.calls_before <= calls.size, repeat.second.calls_before <= calls.size

  """
    {row_text(rows[repeat.first.row])} is rung twice.
    First at {describe_spot(repeat.first, calls)}.
    Again at {describe_spot(repeat.second, calls)}.
    """
}

fn describe_spot(spot: Spot, calls: [CallInTouch]) -> Text {
  require spot.calls_before <= calls.size

  before = calls[..spot.calls_before]
  history = if before.is_empty() { "with no calls before it" } else { "after {list_calls(before)}" }
  "row {spot.row} ({in_lead(spot)}), {history}"
}

fn in_lead(spot: Spot) -> Text { "change {spot.change} of lead {spot.lead}" }

fn list_calls(calls: [CallInTouch]) -> Text {
  calls
    .map(call => match call.position {
      some(position) => "{call.name} at {position} in lead {call.spot.lead}"
      none => "{call.name} in lead {call.spot.lead}"
    })
    .join(", ")
}
