// A composition as the caller writes it down, and how that becomes a schedule of changes.

part composition_spec, proofs/composition

import unicode

import ./calling { KnownCall, Mistake, Position, Vocabulary, add_calls, check_name }
import ./change { Change, Stage, all_fit, max_bells }
import ./notation { spelling_is_unique }
import ./tracing { bell_at, call_is_rung, is_row, origin_of }
import ./notation_spec { points_to_fault, makes_sense, rung_words, spells }
import ./order { Lead, Order, changes_of, lead_of, offset_in_lead }
import ./quoting { quote }
import ./schedule { ChangeNumber, PlacedCall, Schedule }

// What a call changes.
pub data Call {
  // What the calling knows it by, such as "bob". It can't have spaces or an @.
  name: List<u8>,
  // The changes that are rung in place of as many of the method's, such as "14".
  notation: List<u8>,
  // The change of the lead, from 1, at which it begins. If none, it finishes with the lead.
  starts_at: Int? = none,
}

// Its texts may hold any bytes, and it's refused if they aren't UTF-8.
pub data Composition {
  bells: Int,
  // One lead in place notation, such as "x16x16x16,12".
  method: List<u8>,
  calls: List<Call> = [],
  positions: List<Position> = [],
  // Where the calls fall, in order: at leads, which count from 1, as in "bob@4 single@9", or at
  // positions, as in "bob@W single@H". The two may be mixed in any order.
  calling: List<u8> = "",
}

// A part of a composition. A number is an index into its list.
pub type Input = bells | method | call(Size) | position(Size) | calling

// Why a composition can't be rung at all.
pub data Refusal {
  input: Input,
  // How many bytes into the notation or the calling the fault is, if it's in one of those.
  at: Int? = none,
  explanation: Text,
} where not explanation.is_empty()

// The words may quote pasted text, so any character that a reader couldn't see is given by number.
fn Refusal.new(input: Input, words: Str, at: Int? = none) -> Refusal {
  proved require not words.is_empty()

  var explanation = ""
  for symbol in words.chars {
    invariant _rest.size == words.size or not explanation.is_empty()

    if unicode.is_printable(symbol) and not unicode.is_default_ignorable(symbol) {
      explanation.push_char(symbol)
    } else {
      explanation.add("<U+{Int(symbol).hex(4).upper_ascii()}>")
    }
  }

  Refusal { input, at, explanation }
}

pub fn Composition.schedule(self) -> Schedule fails Refusal {
  claim succeeds == @is_sound()
  claim if succeeds { @describes(result) }
  claim if fails refusal { @deserves(refusal) }

  bells = Stage.of(@bells)
    else fail Refusal(:bells, "Place notation is for 2 to {max_bells} bells, and not {@bells}.")

  var schedule = Schedule(Order.single(bells, read_notation(@method, bells, :method, "the method")))
  vocabulary = Vocabulary {
    calls: @read_calls(schedule),
    positions: @read_positions(bells),
    source: proof_only(self),
  }

  add_calls(edit schedule, @calling, vocabulary) catch e {
    spec words = words_of(@calling)
    proof calling_is_stuck(self, schedule, words)
    proof calling_is_stuck(self, schedule, words[..schedule.calls.size + 1])
    fail Refusal(:calling, "In the calling, at \"{quote(e.word)}\": {e.reason}.", e.at)
  }

  schedule
}

fn read_notation(text: [u8], bells: Stage, input: Input, title: Str) -> List<Change> fails Refusal {
  claim succeeds == makes_sense(text, bells)
  claim if succeeds { all_fit(result, bells) and spells(text, result, bells) }
  claim if fails refusal {
    refusal.input == input and points_to_fault(text, bells, refusal.at)
  }

  notation.parse(text, bells) catch e {
    fail Refusal(input, "In {title}, at character {e.at + 1}: {e.problem.explain(bells)}.", e.at)
  }
}

// The map has the first `count` calls, as they were written, and nothing else.
pub spec fn Composition.knows_calls(self, known: Map<List<u8>, KnownCall>, count: Int) -> Bool {
  0 <= count <= @calls.size
    and (every name, _ in known {
      any i in 0..count { @calls[i].name == name }
    })
    and every i in 0..count {
      known.get(@calls[i].name) is some(call)
        and call.starts_at == @calls[i].starts_at
        and spells(@calls[i].notation, call.changes, @bells)
    }
}

pub spec fn Composition.knows_positions(self, known: Map<List<u8>, Position>, count: Int) -> Bool {
  0 <= count <= @positions.size
    and (every name, _ in known {
      any i in 0..count { @positions[i].name == name }
    })
    and every i in 0..count { known.get(@positions[i].name) == @positions[i] }
}

// Every call is read, used or not, so that a mistake in one shows before it's needed.
fn Composition.read_calls(self, schedule: Schedule) -> Map<List<u8>, KnownCall> fails Refusal {
  proved require schedule.bells == @bells, schedule.order.leads[0].size == rung_words(@method).size
  claim if succeeds {
    @has_sound_calls(@calls.size) and @knows_calls(result, @calls.size)
  }

  claim if succeeds {
    every _, call in result { all_fit(call.changes, schedule.bells) }
  }

  claim if fails refusal {
    refusal.input is :call(index) and @is_first_bad_call(index, refusal.at)
  }

  var known = Map<List<u8>, KnownCall>()
  for index, call in @calls {
    invariant @has_sound_calls(index) and @knows_calls(known, index)

    title = "the call \"{quote(call.name)}\""
    changes = read_notation(call.notation, schedule.bells, :call(index), title)
    known_call = KnownCall(schedule.bells, call.starts_at, changes)
    {
      check_name(call.name, known.has(call.name))
      check_fit(known_call, schedule.order.leads[0].size)
    } catch e {
      fail Refusal(:call(index), "In {title}: {e.reason}.")
    }

    known[call.name] = known_call
  }

  known
}

fn check_fit(call: KnownCall, lead_size: Size) fails Mistake {
  if call.offset_in(lead_size) is not none { return }
  if call.starts_at is some(change) {
    fail Mistake { reason: "it starts at change {change}, but a lead has changes 1 to {lead_size}" }
  }

  fail Mistake { reason: "it has {call.changes.size} changes, but a lead only has {lead_size}" }
}

fn Composition.read_positions(self, bells: Stage) -> Map<List<u8>, Position> fails Refusal {
  proved require bells == @bells
  claim if succeeds {
    @has_sound_positions(@positions.size) and @knows_positions(result, @positions.size)
  }

  claim if succeeds {
    every _, position in result { 1 <= position.place <= bells }
  }

  claim if fails refusal {
    refusal.input is :position(index) and @is_first_bad_position(index) and refusal.at is none
  }

  var known = Map<List<u8>, Position>()
  for index, position in @positions {
    invariant @has_sound_positions(index) and @knows_positions(known, index)

    {
      check_name(position.name, known.has(position.name))
      check_position(position, bells)
    } catch e {
      fail Refusal(:position(index), "In the position \"{quote(position.name)}\": {e.reason}.")
    }

    known[position.name] = position
  }

  known
}

fn check_position(position: Position, bells: Stage) fails Mistake {
  if position.name.first() is some('0'..='9') {
    fail Mistake { reason: "a name that begins with a digit would be taken for a lead's number" }
  }

  if not 1 <= position.bell <= bells {
    fail Mistake { reason: "there's no bell {position.bell} on {bells} bells" }
  }

  if not 1 <= position.place <= bells {
    fail Mistake { reason: "there's no place {position.place} on {bells} bells" }
  }
}
