// A composition as the caller writes it down, and how that becomes a schedule of changes.

part composition_spec, proofs/composition

import unicode

import ./calling { BadWord, add_calls }
import ./change { Change, Stage, all_fit, max_bells }
import ./names { check_name, check_position_name }
import ./notation { spelling_is_unique }
import ./notation_spec { points_to_fault, makes_sense, rung_words, spells }
import ./order {
  KnownMethod, Lead, Order, changes_of, lead_has_its_changes, lead_of, offset_in_lead,
}
import ./parts { PartCount, max_parts }
import ./quoting { quote }
import ./report { CallInTouch }
import ./schedule { ChangeNumber, PlacedCall, Schedule }
import ./tracing { bell_at, call_is_rung, is_row, origin_of }
import ./vocabulary { KnownCall, Vocabulary }
import ./words { Words, begins_word }

// One of the methods of a spliced composition.
pub data Method {
  // What the order knows it by, such as "Cambridge". It can't have spaces, control characters
  // or an @.
  name: List<u8>,
  // One lead in place notation.
  notation: List<u8>,
}

// What a call changes.
pub data Call {
  // What the calling knows it by, such as "bob". It can't have spaces, control characters
  // or an @.
  name: List<u8>,
  // The changes that are rung in place of as many of the method's, such as "14".
  notation: List<u8>,
  // The change of the lead, from 1, at which it begins. If none, it finishes with the lead.
  starts_at: Int? = none,
}

// A calling position: the next time that a call would leave this bell in this place. In Major, Home
// is bell 8 in place 8, and Wrong is bell 8 in place 7.
pub data Position {
  // What the calling knows it by, such as "H". It can't have spaces, control characters or an @, or
  // begin with a digit.
  name: List<u8>,
  bell: Int,
  place: Int,
}

// Its texts may hold any bytes, and it's refused if they aren't UTF-8.
pub data Composition {
  bells: Int,
  // One lead in place notation, such as "x16x16x16,12". For spliced, it has to be empty.
  method: List<u8> = "",
  calls: List<Call> = [],
  positions: List<Position> = [],
  // Where the calls fall, in order: at leads, which count from 1, as in "bob@4 single@9", or at
  // positions, as in "bob@W single@H". The two may be mixed in any order.
  calling: List<u8> = "",
  // Giving either of these makes it spliced.
  methods: List<Method> = [],
  // The name of each lead's method, as in "Plain Plain Little". When it runs out, it starts again.
  order: List<u8> = "",
  // From 1 to 1000. The calling is then one part's, and is called that many times. Its leads count
  // from the start of their own part. An order of two or more words is rung once for each part.
  parts: Int? = none,
}

// One of the things that a composition gives. A number is an index into its list.
pub type Input =
  | bells
  | method
  | call(Size)
  | position(Size)
  | calling
  | named_method(Size)
  | order
  | parts

// Why a composition can't be rung at all.
pub data Refusal {
  input: Input,
  // How many bytes into the notation, the order or the calling the fault is, if it's in one of
  // those.
  at: Int? = none,
  explanation: Text,
} where not explanation.is_empty()

// What's wrong with a name, a number or a word. Whoever catches it says which one.
pub data Mistake { reason: Text }

// The words may quote pasted text, so any character that a reader couldn't see is given by number.
fn Refusal.new(input: Input, words: Str, at: Int? = none) -> Refusal {
  proved require not words.is_empty()

  var explanation = ""
  for symbol in words.chars {
    // Each character adds something, so the explanation can't be left empty.
    invariant _rest.size == words.size or not explanation.is_empty()

    if unicode.is_printable(symbol) and not unicode.is_default_ignorable(symbol) {
      explanation.push_char(symbol)
    } else {
      explanation.add("<U+{Int(symbol).hex(4).upper_ascii()}>")
    }
  }

  Refusal { input, at, explanation }
}

pub fn Composition.schedule(self) -> Schedule fails Refusal {
  claim succeeds == @is_sound()
  claim if succeeds { @describes(result) }
  claim if fails refusal { @deserves(refusal) }

  bells = Stage.of(@bells)
    else fail Refusal(:bells, "Place notation is for 2 to {max_bells} bells, and not {@bells}.")

  order = @read_order(bells)
  vocabulary = Vocabulary {
    calls: @read_calls(order),
    positions: @read_positions(bells),
    source: proof_only(self),
  }

  var schedule = Schedule(order, @read_parts())
  add_calls(edit schedule, @calling, vocabulary) catch e {
    proof bad_word_is_the_first(self, schedule, e)
    in_part = if schedule.parts is :undivided { "" } else { ", in part {e.part + 1}" }
    fail Refusal(:calling, "In the calling{in_part}, at \"{quote(e.word)}\": {e.reason}.", e.at)
  }

  schedule
}

fn read_notation(text: [u8], bells: Stage, input: Input, title: Str) -> List<Change> fails Refusal {
  claim succeeds == makes_sense(text, bells)
  claim if succeeds { all_fit(result, bells) and spells(text, result, bells) }
  claim if fails refusal {
    refusal.input == input and points_to_fault(text, bells, refusal.at)
  }

  notation.parse(text, bells) catch e {
    fail Refusal(input, "In {title}, at character {e.at + 1}: {e.problem.explain(bells)}.", e.at)
  }
}

fn Composition.read_order(self, bells: Stage) -> Order fails Refusal {
  proved require bells == @bells
  claim if succeeds { @has_sound_leads() and @describes_order(result) }
  claim if fails refusal { not @has_sound_leads() and @deserves(refusal) }

  has_order = not Words(@order).is_done()
  if @methods.is_empty() and not has_order {
    return Order.single(bells, read_notation(@method, bells, :method, "the method"))
  }

  if not @method.is_empty() {
    fail Refusal(:method, "In the method: spliced has named methods, so this has to be empty.")
  }

  (methods, indexes) = @read_methods(bells)
  if not has_order {
    fail Refusal(:order, "In the order: spliced needs one, with a method's name for each lead.")
  }

  Order(bells, true, methods, @look_up_order(indexes))
}

// The map has the index of each of the first `count` methods, and nothing else.
spec fn Composition.knows_methods(self, indexes: Map<List<u8>, Size>, count: Int) -> Bool {
  0 <= count <= @methods.size
    and (every name, index in indexes { index < count and @methods[index].name == name })
    and every i in 0..count { indexes.get(@methods[i].name) == i }
}

// Every method is read, used or not. Returns them, and the index for each name.
fn Composition.read_methods(self, bells: Stage) -> (List<KnownMethod>, Map<List<u8>, Size>)
    fails Refusal {
  proved require bells == @bells
  claim if succeeds {
    @has_sound_methods(@methods.size)
      and result.0.size == @methods.size
      and @describes_methods(result.0)
      and @knows_methods(result.1, @methods.size)
  }

  claim if succeeds {
    every method in result.0 { all_fit(method.lead, bells) }
  }

  claim if fails refusal {
    refusal.input is :named_method(index) and @is_first_bad_method(index, refusal.at)
  }

  var methods = List<KnownMethod>(), indexes = Map<List<u8>, Size>()
  for index, method in @methods {
    invariant @has_sound_methods(index) and @knows_methods(indexes, index)
    invariant methods.size == index and @describes_methods(methods)

    title = "the method \"{quote(method.name)}\""
    changes = read_notation(method.notation, bells, :named_method(index), title)
    check_name(method.name, indexes.has(method.name)) catch e {
      fail Refusal(:named_method(index), "In {title}: {e.reason}.")
    }

    // The name was just checked, so it's UTF-8 and nothing is lost.
    methods.push(KnownMethod { name: method.name.utf8_lossy(), lead: Frozen.of(changes) })
    indexes[method.name] = index
  }

  (methods, indexes)
}

// Returns the index of the method that each word of the order names.
fn Composition.look_up_order(self, indexes: Map<List<u8>, Size>) -> List<Size> fails Refusal {
  proved require @knows_methods(indexes, @methods.size)
  spec words = words_of(@order)
  claim if succeeds { result.size == words.size and @are_named_by(result, words) }
  claim if fails refusal {
    refusal.input is :order and refusal.at is some(at) and @is_first_unknown_method(at)
  }

  var found = List<Size>(), reader = Words(@order)
  while reader.next() is some(word) {
    invariant reader.text == @order and reader.given == found.size
    invariant @are_named_by(found, words)
    decreases words.size - reader.given

    index = indexes.get(word.text) else fail Refusal(
      :order,
      "In the order: there's no method named \"{quote(word.text)}\".",
      word.at,
    )

    found.push(index)
  }

  found
}

// The map has the first `count` calls, as they were written, and nothing else.
pub spec fn Composition.knows_calls(self, known: Map<List<u8>, KnownCall>, count: Int) -> Bool {
  0 <= count <= @calls.size
    and (every name, _ in known {
      any i in 0..count { @calls[i].name == name }
    })
    and every i in 0..count {
      known.get(@calls[i].name) is some(call)
        and call.starts_at == @calls[i].starts_at
        and spells(@calls[i].notation, call.changes, @bells)
    }
}

pub spec fn Composition.knows_positions(self, known: Map<List<u8>, Position>, count: Int) -> Bool {
  0 <= count <= @positions.size
    and (every name, _ in known {
      any i in 0..count { @positions[i].name == name }
    })
    and every i in 0..count { known.get(@positions[i].name) == @positions[i] }
}

// Every call is read, used or not, so that a mistake in one shows before it's needed.
fn Composition.read_calls(self, order: Order) -> Map<List<u8>, KnownCall> fails Refusal {
  proved require order.bells == @bells, @spells_leads(order.leads)
  claim if succeeds {
    @has_sound_calls(@calls.size) and @knows_calls(result, @calls.size)
  }

  claim if succeeds {
    every _, call in result { all_fit(call.changes, order.bells) }
  }

  claim if fails refusal {
    refusal.input is :call(index) and @is_first_bad_call(index, refusal.at)
  }

  // A call that fits any lead fits the longest.
  longest = order.leads.max_by(lead => lead.size) else panic("an order has a lead")

  var known = Map<List<u8>, KnownCall>()
  for index, call in @calls {
    invariant @has_sound_calls(index) and @knows_calls(known, index)

    title = "the call \"{quote(call.name)}\""
    changes = read_notation(call.notation, order.bells, :call(index), title)
    known_call = KnownCall(order.bells, call.starts_at, changes)
    {
      check_name(call.name, known.has(call.name))
      check_fit(known_call, longest.size, order.is_spliced)
    } catch e {
      fail Refusal(:call(index), "In {title}: {e.reason}.")
    }

    known[call.name] = known_call
  }

  known
}

fn check_fit(call: KnownCall, lead_size: Size, is_spliced: Bool) fails Mistake {
  if call.offset_in(lead_size) is not none { return }
  lead = if is_spliced { "the order's longest lead" } else { "a lead" }
  if call.starts_at is some(change) {
    fail Mistake { reason: "it starts at change {change}, but {lead} has changes 1 to {lead_size}" }
  }

  fail Mistake { reason: "it has {call.changes.size} changes, but {lead} only has {lead_size}" }
}

fn Composition.read_positions(self, bells: Stage) -> Map<List<u8>, Position> fails Refusal {
  proved require bells == @bells
  claim if succeeds {
    @has_sound_positions(@positions.size) and @knows_positions(result, @positions.size)
  }

  claim if succeeds {
    every _, position in result { 1 <= position.place <= bells }
  }

  claim if fails refusal {
    refusal.input is :position(index) and @is_first_bad_position(index) and refusal.at is none
  }

  var known = Map<List<u8>, Position>()
  for index, position in @positions {
    invariant @has_sound_positions(index) and @knows_positions(known, index)

    {
      check_position_name(position.name, known.has(position.name))
      check_position(position, bells)
    } catch e {
      fail Refusal(:position(index), "In the position \"{quote(position.name)}\": {e.reason}.")
    }

    known[position.name] = position
  }

  known
}

fn check_position(position: Position, bells: Stage) fails Mistake {
  if not 1 <= position.bell <= bells {
    fail Mistake { reason: "there's no bell {position.bell} on {bells} bells" }
  }

  if not 1 <= position.place <= bells {
    fail Mistake { reason: "there's no place {position.place} on {bells} bells" }
  }
}

fn Composition.read_parts(self) -> PartCount? fails Refusal {
  claim succeeds == @has_sound_parts()
  claim if succeeds { result == @parts }
  claim if fails refusal { refusal.input is :parts and refusal.at is none }

  count = try @parts
  PartCount.of(count)
    else fail Refusal(:parts, "In the parts: there can be 1 to {max_parts}, and not {count}.")
}
