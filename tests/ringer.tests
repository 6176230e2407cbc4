// A slow ringer that's written from README.md, and shares no code with the library.

import ../bellproof { prove_composition }
import ../calling { Position }
import ../composition { Composition }
import ../touch { Repeat, Spot, Verdict }

pub const alphabet = "1234567890ETABCDFGHJKLMNPQRSUVWYZ"

// A row is written in the alphabet. So is a change, with all of its places, or else it's "x".
fn next_row(row: Str, change: Str) -> Text {
  var next = ""
  while next.size < row.size {
    at = next.size
    if not change.has(alphabet[at]) { next.add(row[at + 1..at + 2]) }
    next.add(row[at..at + 1])
  }

  next
}

pub data Kind { name: Text, changes: List<Text>, offset: Int }
data Called { name: Text, position: Text?, start: Size }

// `rows` goes up to the end of the last call. The method goes on after that.
pub type Band { lead: List<Text>, rows: List<Text>, calls: List<Called> = [] }

pub fn Band.new(bells: Int, take lead: List<Text>) -> Band {
  Band { lead, rows: [alphabet[..bells]] }
}

fn Band.changes_rung(self) -> Size { @rows.size - 1 }
fn Band.ring(edit self, change: Str) { @rows.push(next_row(@rows[@changes_rung()], change)) }
fn Band.ring_plain(edit self) { @ring(@lead[@changes_rung() % @lead.size]) }

fn Band.wait_for(edit self, kind: Kind) {
  while @changes_rung() % @lead.size != kind.offset { @ring_plain() }
}

fn Band.wait_a_lead(edit self) {
  for _ in 0..@lead.size { @ring_plain() }
}

fn Band.call(edit self, kind: Kind, position: Text?) {
  @calls.push(Called { name: kind.name, position, start: @changes_rung() })
  for change in kind.changes { @ring(change) }
}

// Lets that many chances go by, and then makes the call. Returns its word for the calling.
pub fn Band.call_after(edit self, kind: Kind, leads: Int) -> Text {
  @wait_for(kind)
  for _ in 0..leads { @wait_a_lead() }
  word = "{kind.name}@{@changes_rung() / @lead.size + 1}"
  @call(kind, none)
  word
}

// Returns false, and rings nothing, if the position doesn't come up in twice the leads that a bell
// could take to be back in its place.
pub fn Band.call_at(edit self, kind: Kind, position: Position) -> Bool {
  rows_before = @rows.size
  @wait_for(kind)
  for _ in 0..2 * @rows[0].size {
    var row = copy @rows[@changes_rung()]
    for change in kind.changes { row = next_row(row, change) }
    if row[position.place - 1] == alphabet[position.bell - 1] {
      @call(kind, position.name.utf8_lossy())
      return true
    }

    @wait_a_lead()
  }

  @rows.truncate(rows_before)
  false
}

fn Band.spot(self, row: Size) -> Spot {
  var lead = 1, change = row
  while change > @lead.size { (lead, change) = (lead + 1, change - @lead.size) }
  Spot { row, lead, change, calls_before: @calls.count(call => call.start < row) }
}

// Lists the calls that begin from one change up to another.
fn Band.list_calls(self, from: Int, to: Int) -> Text {
  var text = ""
  for call in @calls {
    if not from <= call.start < to { continue }
    if text != "" { text.add(", ") }
    text.add(call.name)
    if call.position is some(position) { text.add(" at {position}") }
    text.add(" in lead {@spot(call.start + 1).lead}")
  }

  text
}

fn Band.describe(self, row: Size) -> Text {
  calls = @list_calls(0, row)
  history = if calls == "" { "with no calls before it" } else { "after {calls}" }
  "row {row} (change {@spot(row).change} of lead {@spot(row).lead}), {history}"
}

// The verdict and its explanation, for a touch whose first repeat is at these rows. The band has to
// have rung well beyond those and the calls, to show whether it's going round in a loop.
fn Band.judge(self, first: Size, last: Size) -> (Verdict, Text) {
  left = @list_calls(last, Int.max_value())
  end = @spot(last)
  if first == 0 and left == "" {
    length = "{last} changes, at change {end.change} of lead {end.lead}"
    return (:passes, "Passes: it comes round after {length}, with no row repeated.")
  }

  if first == 0 {
    detail = "Rounds is at {@describe(last)}.\nStill to be called: {left}."
    return (:rounds_too_soon(end), "Fails: it comes round too soon.\n{detail}")
  }

  repeat = Repeat { first: @spot(first), second: end }
  detail = "{@rows[last]} is rung twice.\nFirst at {@describe(first)}.\nAgain at {@describe(last)}."
  if left == "" and @rows[last..] == @rows[first..][..@rows.size - last] {
    (:never_comes_round(repeat), "Fails: it never comes round, and {detail}")
  } else {
    (:repeats(repeat), "Fails: {detail}")
  }
}

// Rings on to the first repeat, and expects the library's whole report to match.
pub fn Band.expect_report(edit self, composition: Composition) -> Verdict {
  var seen = Set<Text>(), last = 0
  while not seen.has(@rows[last]) {
    seen.add(@rows[last])
    if last == @changes_rung() { @ring_plain() }
    last += 1
  }

  report = prove_composition(composition)
  expect report.rows.map(row => row.map(bell => alphabet[bell - 1]))
    == @rows[..=last].map(row => copy row.bytes)
  expect report.calls.map(call => (call.name, call.position, call.spot))
    == @calls.map(call => (call.name, call.position, @spot(call.start + 1)))

  first = @rows.find(@rows[last]) else panic("it was just found")
  for _ in 0..2 * @rows[0].size { @wait_a_lead() }
  expect (report.verdict, report.explanation) == @judge(first, last)
  if report.verdict is :never_comes_round(_) { expect not @rows[1..].has(@rows[0]) }

  // It makes no difference if each position is replaced by the lead where it fell.
  calling = report.calls.map(call => "{call.name}@{call.spot.lead}").join(" ")
  by_leads = prove_composition(Composition { ..composition, calling: calling.bytes })
  expect by_leads.rows == report.rows and by_leads.verdict == report.verdict

  report.verdict
}
