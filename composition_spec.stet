// What a composition means, as README.md gives it. Only claims use this, and it shares no code with
// the readers in composition.stet and calling.stet.

part of composition

pub spec fn is_space(symbol: u8) -> Bool { symbol is ' ' | '\t' | '\r' | '\n' }

pub spec fn is_name(name: [u8]) -> Bool {
  name.size > 0 and every symbol in name { symbol != '@' and not is_space(symbol) }
}

// How many changes into a lead this call begins.
pub spec fn Composition.offset(self, call: Call) -> Int {
  if call.starts_at is some(change) { return change - 1 }
  rung_words(@method.bytes).size - rung_words(call.notation.bytes).size
}

// The first `count` calls each have a name of their own, and changes that begin inside a lead.
pub spec fn Composition.has_sound_calls(self, count: Int) -> Bool {
  count <= @calls.size and every i in 0..count {
    is_name(@calls[i].name.bytes)
      and (every earlier in 0..i { @calls[earlier].name != @calls[i].name })
      and makes_sense(@calls[i].notation.bytes, @bells)
      and 0 <= @offset(@calls[i]) < rung_words(@method.bytes).size
  }
}

// The first `count` positions each have a name of their own, a real bell and a real place.
pub spec fn Composition.has_sound_positions(self, count: Int) -> Bool {
  count <= @positions.size and every i in 0..count {
    is_name(@positions[i].name.bytes)
      and @positions[i].name.bytes[0] is not '0'..='9'
      and (every earlier in 0..i { @positions[earlier].name != @positions[i].name })
      and 1 <= @positions[i].bell <= @bells
      and 1 <= @positions[i].place <= @bells
  }
}

// Whether the part that's refused is at fault, and is the first one that is.
pub spec fn Composition.deserves(self, refusal: Refusal) -> Bool {
  has_stage = 2 <= @bells <= 33
  has_method = has_stage and makes_sense(@method.bytes, @bells)
  has_calls = has_method and @has_sound_calls(@calls.size)
  match refusal.input {
    :bells => not has_stage and refusal.at is none
    :method => has_stage and not has_method and points_to_fault(@method.bytes, @bells, refusal.at)
    :call(index) => has_method and @is_first_bad_call(index, refusal.at)
    :position(index) => has_calls and @is_first_bad_position(index) and refusal.at is none
    :calling => has_calls and @has_sound_positions(@positions.size)
  }
}

pub spec fn Composition.is_first_bad_call(self, index: Int, at: Int?) -> Bool {
  call = @calls.get(index) else return false
  notation = call.notation.bytes
  @has_sound_calls(index)
    and not @has_sound_calls(index + 1)
    and if makes_sense(notation, @bells) {
      at is none
    } else {
      points_to_fault(notation, @bells, at)
    }
}

pub spec fn Composition.is_first_bad_position(self, index: Int) -> Bool {
  index < @positions.size and @has_sound_positions(index) and not @has_sound_positions(index + 1)
}
