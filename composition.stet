// A composition as the caller writes it down, and how that becomes a schedule of changes.

import ./change { Change, Stage, all_fit, max_bells }
import ./notation
import ./schedule { PlacedCall, Schedule }

// What a call changes.
pub data Call {
  // What the calling knows it by, such as "bob". It can't have spaces or an @.
  name: Text,
  // The changes that are rung in place of as many of the method's, such as "14".
  notation: Text,
  // The change of the lead, from 1, at which it begins. If none, it finishes with the lead.
  starts_at: Int? = none,
}

pub data Composition {
  bells: Int,
  // One lead in place notation, such as "x16x16x16,12".
  method: Text,
  calls: List<Call> = [],
  // Where the calls fall, in order, such as "bob@4 single@9". Leads count from 1.
  calling: Text = "",
}

// A part of a composition. A number is an index into its list.
pub type Input = bells | method | call(Size) | calling

// Why a composition can't be rung at all.
pub data Refusal {
  input: Input,
  // How many bytes into the notation or the calling the fault is, if it's in one of those.
  at: Int? = none,
  explanation: Text,
}

// A call whose notation has been read. It begins `offset` changes into a lead.
data KnownCall { name: Text, offset: Size, changes: List<Change> }

pub fn Composition.schedule(self) -> Schedule fails Refusal {
  claim if succeeds { result.bells == @bells }

  bells = Stage.of(@bells) else fail Refusal {
    input: :bells,
    explanation: "Place notation is for 2 to {max_bells} bells, and not {@bells}.",
  }

  var schedule = Schedule(bells, read_notation(@method, bells, :method, "the method"))
  calls = read_calls(@calls, schedule)

  var at = @calling.bytes.skip(0, spaces)
  while at < @calling.size {
    end = at + (@calling.bytes[at..].find_in(spaces) else @calling.size - at)
    word = @calling[at..end]
    add_call(edit schedule, word, calls) catch e {
      explanation = "In the calling, at \"{word}\": {e.reason}."
      fail Refusal { input: :calling, at, explanation }
    }

    at = @calling.bytes.skip(end, spaces)
  }

  schedule
}

const spaces = ascii_set(" \t\r\n")

fn read_notation(text: Str, bells: Stage, input: Input, title: Str) -> List<Change> fails Refusal {
  claim if succeeds { all_fit(result, bells) }

  notation.parse(text, bells) catch e {
    explanation = "In {title}, at character {e.at + 1}: {e.problem.explain(bells)}."
    fail Refusal { input, at: e.at, explanation }
  }
}

// Every call is read, used or not, so that a mistake in one shows before it's needed.
fn read_calls(calls: [Call], schedule: Schedule) -> Map<Text, KnownCall> fails Refusal {
  claim if succeeds {
    every _, call in result { all_fit(call.changes, schedule.bells) }
  }

  var known = Map<Text, KnownCall>()
  for index, call in calls {
    title = "the call \"{call.name}\""
    changes = read_notation(call.notation, schedule.bells, :call(index), title)
    offset = {
      check_name(call.name, known.has(call.name))
      offset_of(call.starts_at, changes.size, schedule.lead.size)
    } catch e {
      fail Refusal { input: :call(index), explanation: "In {title}: {e.reason}." }
    }

    known[call.name] = KnownCall { name: call.name, offset, changes }
  }

  known
}

// What's wrong with a name, a number or a word. Whoever catches it says which one.
data Mistake { reason: Text }

fn check_name(name: Str, is_taken: Bool) fails Mistake {
  if name.is_empty() or name.has('@') or name.find_in(spaces) is not none {
    fail Mistake { reason: "a name has to be one word, with no @" }
  }

  if is_taken { fail Mistake { reason: "that name is used twice" } }
}

fn offset_of(starts_at: Int?, call_size: Size, lead_size: Size) -> Size fails Mistake {
  if starts_at is some(change) {
    if 1 <= change <= lead_size { return change - 1 }
    fail Mistake { reason: "it starts at change {change}, but a lead has changes 1 to {lead_size}" }
  }

  Size.of(lead_size - call_size)
    else fail Mistake { reason: "it has {call_size} changes, but a lead only has {lead_size}" }
}

// Adds the call that a word such as "bob@4" asks for.
fn add_call(edit schedule: Schedule, word: Str, calls: Map<Text, KnownCall>) fails Mistake {
  proved require every _, call in calls { all_fit(call.changes, schedule.bells) }
  claim schedule.bells == old schedule.bells

  (name, some(lead)) = word.cut('@')
    else fail Mistake { reason: "write a call's name, an @, and where it falls" }

  call = calls.get(name) else fail Mistake { reason: "there's no call named \"{name}\"" }
  start = start_in_lead(schedule, call, lead)
  if start < schedule.end_of_calls() {
    fail Mistake { reason: "it would begin before the previous call is over" }
  }

  schedule.add(PlacedCall { name, start, changes: call.changes })
}

fn start_in_lead(schedule: Schedule, call: KnownCall, digits: Str) -> Size fails Mistake {
  if digits.is_empty() or not digits.bytes.all(byte => byte.is_digit()) {
    fail Mistake { reason: "a lead's number has to follow the @" }
  }

  too_far = Mistake { reason: "that lead is too far off to count" }
  lead = digits.to_int() else fail too_far
  if lead < 1 { fail Mistake { reason: "leads count from 1" } }
  Size.of(i128(lead - 1) * schedule.lead.size + call.offset) else fail too_far
}
