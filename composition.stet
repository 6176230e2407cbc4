// A composition as the caller writes it down, and how that becomes a schedule of changes.

import ./calling { KnownCall, Mistake, add_calls, check_name }
import ./change { Change, Stage, all_fit, max_bells }
import ./notation
import ./schedule { Schedule }

// What a call changes.
pub data Call {
  // What the calling knows it by, such as "bob". It can't have spaces or an @.
  name: Text,
  // The changes that are rung in place of as many of the method's, such as "14".
  notation: Text,
  // The change of the lead, from 1, at which it begins. If none, it finishes with the lead.
  starts_at: Int? = none,
}

pub data Composition {
  bells: Int,
  // One lead in place notation, such as "x16x16x16,12".
  method: Text,
  calls: List<Call> = [],
  // Where the calls fall, in order, such as "bob@4 single@9". Leads count from 1.
  calling: Text = "",
}

// A part of a composition. A number is an index into its list.
pub type Input = bells | method | call(Size) | calling

// Why a composition can't be rung at all.
pub data Refusal {
  input: Input,
  // How many bytes into the notation or the calling the fault is, if it's in one of those.
  at: Int? = none,
  explanation: Text,
}

pub fn Composition.schedule(self) -> Schedule fails Refusal {
  claim if succeeds { result.bells == @bells }

  bells = Stage.of(@bells) else fail Refusal {
    input: :bells,
    explanation: "Place notation is for 2 to {max_bells} bells, and not {@bells}.",
  }

  var schedule = Schedule(bells, read_notation(@method, bells, :method, "the method"))
  calls = read_calls(@calls, schedule)
  add_calls(edit schedule, @calling, calls) catch e {
    explanation = "In the calling, at \"{e.word}\": {e.reason}."
    fail Refusal { input: :calling, at: e.at, explanation }
  }

  schedule
}

fn read_notation(text: Str, bells: Stage, input: Input, title: Str) -> List<Change> fails Refusal {
  claim if succeeds { all_fit(result, bells) }

  notation.parse(text, bells) catch e {
    explanation = "In {title}, at character {e.at + 1}: {e.problem.explain(bells)}."
    fail Refusal { input, at: e.at, explanation }
  }
}

// Every call is read, used or not, so that a mistake in one shows before it's needed.
fn read_calls(calls: [Call], schedule: Schedule) -> Map<Text, KnownCall> fails Refusal {
  claim if succeeds {
    every _, call in result { all_fit(call.changes, schedule.bells) }
  }

  var known = Map<Text, KnownCall>()
  for index, call in calls {
    title = "the call \"{call.name}\""
    changes = read_notation(call.notation, schedule.bells, :call(index), title)
    offset = {
      check_name(call.name, known.has(call.name))
      offset_of(call.starts_at, changes.size, schedule.lead.size)
    } catch e {
      fail Refusal { input: :call(index), explanation: "In {title}: {e.reason}." }
    }

    known[call.name] = KnownCall { name: call.name, offset, changes }
  }

  known
}

fn offset_of(starts_at: Int?, call_size: Size, lead_size: Size) -> Size fails Mistake {
  if starts_at is some(change) {
    if 1 <= change <= lead_size { return change - 1 }
    fail Mistake { reason: "it starts at change {change}, but a lead has changes 1 to {lead_size}" }
  }

  Size.of(lead_size - call_size)
    else fail Mistake { reason: "it has {call_size} changes, but a lead only has {lead_size}" }
}
