// A slow ringer that's written from README.md, and shares no code with the library.

import ../bellproof { prove_composition }
import ../composition { Composition, Method, Position }
import ../splicing { LeadInTouch, MethodCount, Splicing }
import ../touch { Repeat, Spot, Verdict }

pub const alphabet = "1234567890ETABCDFGHJKLMNPQRSUVWYZ"

// A row is written in the alphabet. So is a change, with all of its places, or else it's "x".
fn next_row(row: Str, change: Str) -> Text {
  var next = ""
  while next.size < row.size {
    at = next.size
    if not change.has(alphabet[at]) { next.add(row[at + 1..at + 2]) }
    next.add(row[at..at + 1])
  }

  next
}

pub data Kind { name: Text, changes: List<Text>, starts_at: Int? }
pub data Named { name: Text, lead: List<Text> }
pub type Target = lead(Int) | position(Position)
pub data Word { kind: Kind, target: Target }
data Called { name: Text, position: Text?, start: Size }

// A single method has no name. `rows` goes up to the end of the last call, and the order goes on
// after that. `spots` has the lead and the change, from 1, that come after each row.
pub type Band {
  methods: List<Named>,
  order: List<Size>,
  rows: List<Text>,
  spots: List<(Int, Int)> = [(1, 1)],
  calls: List<Called> = [],
  parts: Int = 1,
}

pub fn Band.new(bells: Int, take methods: List<Named>, take order: List<Size>) -> Band {
  Band { methods, order, rows: [alphabet[..bells]] }
}

fn Band.is_spliced(self) -> Bool { @methods[0].name != "" }
fn Band.index_in(self, lead: Int) -> Size { @order[(lead - 1) % @order.size] }
fn Band.method_in(self, lead: Int) -> read Named { @methods[@index_in(lead)] }
fn Band.changes_rung(self) -> Size { @rows.size - 1 }
fn Band.next_spot(self) -> (Int, Int) { @spots[@changes_rung()] }

fn Band.ring(edit self, change: Str) {
  (lead, at) = @next_spot()
  @spots.push(if at == @method_in(lead).lead.size { (lead + 1, 1) } else { (lead, at + 1) })
  @rows.push(next_row(@rows[@changes_rung()], change))
}

fn Band.ring_plain(edit self) {
  (lead, at) = @next_spot()
  @ring(@method_in(lead).lead[at - 1])
}

fn Band.can_begin(self, kind: Kind) -> Bool {
  (lead, at) = @next_spot()
  if kind.starts_at is some(change) { return at == change }
  at + kind.changes.size - 1 == @method_in(lead).lead.size
}

// The call has to fit some lead of the order.
fn Band.wait_for(edit self, kind: Kind) {
  while not @can_begin(kind) { @ring_plain() }
}

fn Band.let_a_chance_go(edit self, kind: Kind) {
  @ring_plain()
  @wait_for(kind)
}

// This is twice the leads that a bell could take to be back in its place.
fn Band.leads_to_wait(self) -> Int { 2 * @rows[0].size * @order.size }

fn Band.call(edit self, kind: Kind, position: Text?) {
  @calls.push(Called { name: kind.name, position, start: @changes_rung() })
  for change in kind.changes { @ring(change) }
}

// Lets that many chances go by, and then makes the call. Returns its word for the calling.
pub fn Band.call_after(edit self, kind: Kind, chances: Int) -> Text {
  @wait_for(kind)
  for _ in 0..chances { @let_a_chance_go(kind) }
  word = "{kind.name}@{@next_spot().0}"
  @call(kind, none)
  word
}

// Returns false, and rings nothing, if the position doesn't come up.
pub fn Band.call_at(edit self, kind: Kind, position: Position) -> Bool {
  rows_before = @rows.size
  @wait_for(kind)
  last_lead = @next_spot().0 + @leads_to_wait()
  while @next_spot().0 < last_lead {
    var row = copy @rows[@changes_rung()]
    for change in kind.changes { row = next_row(row, change) }
    if row[position.place - 1] == alphabet[position.bell - 1] {
      @call(kind, position.name.utf8_lossy())
      return true
    }

    @let_a_chance_go(kind)
  }

  @rows.truncate(rows_before)
  @spots.truncate(rows_before)
  false
}

// Returns false if the band gets past that lead with no chance to make the call.
fn Band.call_in(edit self, kind: Kind, lead: Int) -> Bool {
  while @next_spot().0 <= lead {
    if @next_spot().0 == lead and @can_begin(kind) {
      @call(kind, none)
      return true
    }

    @ring_plain()
  }

  false
}

// Calls the words once for each part. If one can't be called, returns its part, from 1, and its
// index.
pub fn Band.call_in_parts(edit self, words: [Word], parts: Int) -> (Int, Size)? {
  @parts = parts
  var leads_before = 0
  for part in 1..=parts {
    var last_lead = leads_before
    for index, word in words {
      while @next_spot().0 <= leads_before { @ring_plain() }
      is_called = match word.target {
        :lead(number) => @call_in(word.kind, leads_before + number)
        :position(position) => @call_at(word.kind, position)
      }

      if not is_called { return (part, index) }
      last_lead = @spot(@calls[@calls.size - 1].start + 1).lead
      if @order.size > 1 and last_lead > leads_before + @order.size { return (part, index) }
    }

    leads_before = if @order.size > 1 { leads_before + @order.size } else { last_lead }
  }

  none
}

fn Band.spot(self, row: Size) -> Spot {
  (lead, change) = @spots[row - 1]
  Spot { row, lead, change, calls_before: @calls.count(call => call.start < row) }
}

fn Band.change_and_lead(self, row: Size) -> Text {
  (lead, change) = @spots[row - 1]
  text = "change {change} of lead {lead}"
  if @is_spliced() { "{text}, in {@method_in(lead).name}" } else { text }
}

// Goes through the rows, and gives each to the lead whose change made it.
fn Band.sum_up(self, last: Size) -> Splicing {
  var splicing = Splicing { leads: [], counts: [], changes_of_method: 0 }
  for row in 1..=last {
    (lead, change) = @spots[row - 1]
    if change > 1 { continue }
    splicing.leads.push(LeadInTouch { method: @index_in(lead), first_row: row })
    if lead > 1 and @method_in(lead).name != @method_in(lead - 1).name {
      splicing.changes_of_method += 1
    }
  }

  for method in 0..@methods.size {
    changes = @spots[..last].count(spot => @index_in(spot.0) == method)
    if changes > 0 { splicing.counts.push(MethodCount { method, changes }) }
  }

  splicing
}

fn Band.counts_line(self, last: Size) -> Text {
  if not @is_spliced() { return "" }
  splicing = @sum_up(last)
  counts = splicing.counts.map(count => "{count.changes} {@methods[count.method].name}").join(", ")
  if splicing.changes_of_method == 1 { return "\nSpliced: {counts}; 1 change of method." }
  "\nSpliced: {counts}; {splicing.changes_of_method} changes of method."
}

// Lists the leads whose first change hasn't been rung by this row. A part that has only those is
// given by its number.
fn Band.list_leads_after(self, row: Size) -> Text {
  if @order.size == 1 { return "" }

  var left = List<Text>(), unrung_parts = List<Int>()
  for part in 1..=@parts {
    leads = List.filled_by(@order.size, i => (part - 1) * @order.size + i + 1)
    unrung = leads.filter(lead => not @spots[..row].has((lead, 1)))
    if unrung == leads {
      unrung_parts.push(part)
    } else {
      for lead in unrung { left.push("{@method_in(lead).name} in lead {lead}") }
    }
  }

  if unrung_parts.size == 1 { left.push("part {unrung_parts[0]}") }
  if unrung_parts.size > 1 { left.push("parts {unrung_parts[0]} to {@parts}") }
  left.join(", ")
}

// Lists the calls that begin from one change up to another.
fn Band.list_calls(self, from: Int, to: Int) -> Text {
  var text = ""
  for call in @calls {
    if not from <= call.start < to { continue }
    if text != "" { text.add(", ") }
    text.add(call.name)
    if call.position is some(position) { text.add(" at {position}") }
    text.add(" in lead {@spot(call.start + 1).lead}")
  }

  text
}

fn Band.describe(self, row: Size) -> Text {
  calls = @list_calls(0, row)
  history = if calls == "" { "with no calls before it" } else { "after {calls}" }
  "row {row} ({@change_and_lead(row)}), {history}"
}

// The verdict and its explanation, for a touch whose first repeat is at these rows. The band has to
// have rung well beyond those and the calls, to show whether it's going round in a loop.
fn Band.judge(self, first: Size, last: Size) -> (Verdict, Text) {
  left = @list_calls(last, Int.max_value())
  end = @spot(last)
  leads_left = @list_leads_after(last)
  if first == 0 and left == "" and leads_left == "" {
    length = "{last} changes, at {@change_and_lead(last)}"
    words = "Passes: it comes round after {length}, with no row repeated.{@counts_line(last)}"
    return (:passes, words)
  }

  if first == 0 {
    var detail = "Rounds is at {@describe(last)}."
    if left != "" { detail.add("\nStill to be called: {left}.") }
    if leads_left != "" { detail.add("\nStill to be rung: {leads_left}.") }
    return (:rounds_too_soon(end), "Fails: it comes round too soon.\n{detail}")
  }

  repeat = Repeat { first: @spot(first), second: end }
  detail = "{@rows[last]} is rung twice.\nFirst at {@describe(first)}.\nAgain at {@describe(last)}."
  if left == "" and @rows[last..] == @rows[first..][..@rows.size - last] {
    (:never_comes_round(repeat), "Fails: it never comes round, and {detail}")
  } else {
    (:repeats(repeat), "Fails: {detail}")
  }
}

// Rings on to the first repeat, and expects the library's whole report to match.
pub fn Band.expect_report(edit self, composition: Composition) -> Verdict {
  var seen = Set<Text>(), last = 0
  while not seen.has(@rows[last]) {
    seen.add(@rows[last])
    if last == @changes_rung() { @ring_plain() }
    last += 1
  }

  report = prove_composition(composition)
  expect report.rows.map(row => row.map(bell => alphabet[bell - 1]))
    == @rows[..=last].map(row => copy row.bytes)
  expect report.calls.map(call => (call.name, call.position, call.spot))
    == @calls.map(call => (call.name, call.position, @spot(call.start + 1)))

  first = @rows.find(@rows[last]) else panic("it was just found")
  last_lead = @next_spot().0 + @leads_to_wait()
  while @next_spot().0 <= last_lead { @ring_plain() }
  expect (report.verdict, report.explanation) == @judge(first, last)
  expect report.splicing == if @is_spliced() { @sum_up(last) } else { none }
  if report.verdict is :never_comes_round(_) { expect not @rows[1..].has(@rows[0]) }

  // It makes no difference if it's written out with no parts: every call by the lead where it fell,
  // and an order of two or more words once for each part.
  calling = report.calls.map(call => "{call.name}@{call.spot.lead}").join(" ")
  order = List.filled(if @order.size > 1 { @parts } else { 1 }, composition.order).join(" ")
  by_leads =
    prove_composition(Composition { ..composition, calling: calling.bytes, order, parts: none })
  expect by_leads.rows == report.rows and by_leads.verdict == report.verdict

  // Nor does it if a single method is the one word of an order.
  if not @is_spliced() {
    methods: List<Method> = [Method { name: "M", notation: composition.method }]
    one_word = prove_composition(Composition { ..composition, method: "", methods, order: "M" })
    expect (one_word.rows, one_word.calls, one_word.verdict)
      == (report.rows, report.calls, report.verdict)
  }

  report.verdict
}
