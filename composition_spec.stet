// What a composition means, as README.md gives it. Only claims use this, and it shares no code with
// the readers in composition.stet and calling.stet.

part of composition

pub spec fn is_space(symbol: u8) -> Bool { symbol is ' ' | '\t' | '\r' | '\n' }

pub spec fn is_name(name: [u8]) -> Bool {
  name.size > 0
    and is_utf8(name)
    and (every symbol in name { symbol != '@' and not is_space(symbol) })
    and every code in utf8_chars(name) { code > 0x1F and not 0x7F <= code <= 0x9F }
}

pub spec fn Composition.is_spliced(self) -> Bool { @methods.size > 0 or words_of(@order).size > 0 }

pub spec fn Composition.has_sound_single_method(self) -> Bool {
  if @is_spliced() { @method.size == 0 } else { makes_sense(@method, @bells) }
}

// The first `count` named methods each have a name of their own, and notation that makes sense.
pub spec fn Composition.has_sound_methods(self, count: Int) -> Bool {
  count <= @methods.size and every i in 0..count {
    is_name(@methods[i].name)
      and (every earlier in 0..i { @methods[earlier].name != @methods[i].name })
      and makes_sense(@methods[i].notation, @bells)
  }
}

pub spec fn Composition.has_method_named(self, word: [u8]) -> Bool {
  any method in @methods { method.name == word }
}

pub spec fn Composition.has_sound_order(self) -> Bool {
  (words_of(@order).size > 0 or not @is_spliced())
    and every word in words_of(@order) { @has_method_named(word) }
}

// It's clear what's rung in each lead, if there are no calls.
pub spec fn Composition.has_sound_leads(self) -> Bool {
  @has_sound_single_method() and @has_sound_methods(@methods.size) and @has_sound_order()
}

// How many leads are written. A single method is an order of one.
pub spec fn Composition.lead_count(self) -> Int {
  if @is_spliced() { words_of(@order).size } else { 1 }
}

// The notation of one of those leads.
pub spec fn Composition.notation_of(self, lead: Int) -> [u8] {
  word = words_of(@order).get(lead) else return @method
  method = @methods.first_where(each => each.name == word) else return []
  method.notation
}

pub spec fn Composition.spells_leads(self, leads: [Lead]) -> Bool {
  leads.size == @lead_count() and every i, lead in leads { spells(@notation_of(i), lead, @bells) }
}

// These are the first of the named methods, as they were written.
pub spec fn Composition.describes_methods(self, known: [KnownMethod]) -> Bool {
  known.size <= @methods.size and every i, method in known {
    method.name.bytes == @methods[i].name and spells(@methods[i].notation, method.lead, @bells)
  }
}

// The method at each of these indexes is the one that the matching word names.
pub spec fn Composition.are_named_by(self, indexes: [Size], words: [[u8]]) -> Bool {
  indexes.size <= words.size
    and every i, index in indexes { index < @methods.size and @methods[index].name == words[i] }
}

pub spec fn Composition.describes_order(self, order: Order) -> Bool {
  order.bells == @bells
    and order.is_spliced == @is_spliced()
    and @spells_leads(order.leads)
    and if @is_spliced() {
      order.methods.size == @methods.size
        and @describes_methods(order.methods)
        and @are_named_by(order.indexes, words_of(@order))
    }
}

// How many changes into a lead a call begins. It doesn't fit the lead if that's outside it.
pub spec fn offset_of(starts_at: Int?, call_size: Int, lead_size: Int) -> Int {
  if starts_at is some(change) { change - 1 } else { lead_size - call_size }
}

pub spec fn Call.fits(self, lead_size: Int) -> Bool {
  0 <= offset_of(@starts_at, rung_words(@notation).size, lead_size) < lead_size
}

// The first `count` calls each have a name of their own, and changes that fit a lead of the order.
pub spec fn Composition.has_sound_calls(self, count: Int) -> Bool {
  count <= @calls.size and every i in 0..count {
    is_name(@calls[i].name)
      and (every earlier in 0..i { @calls[earlier].name != @calls[i].name })
      and makes_sense(@calls[i].notation, @bells)
      and any lead in 0..@lead_count() { @calls[i].fits(rung_words(@notation_of(lead)).size) }
  }
}

// The first `count` positions each have a name of their own, a real bell and a real place.
pub spec fn Composition.has_sound_positions(self, count: Int) -> Bool {
  count <= @positions.size and every i in 0..count {
    is_name(@positions[i].name)
      and @positions[i].name[0] is not '0'..='9'
      and (every earlier in 0..i { @positions[earlier].name != @positions[i].name })
      and 1 <= @positions[i].bell <= @bells
      and 1 <= @positions[i].place <= @bells
  }
}

// The words of a calling or an order.
pub spec fn words_of(text: [u8]) -> [[u8]] {
  decreases text.size

  first = text.first() else return []
  if is_space(first) { return words_of(text[1..]) }
  size = text.find_where(symbol => is_space(symbol)) else text.size
  [text[..size]] + words_of(text[size..])
}

pub spec fn Composition.part_count(self) -> Int { @parts else 1 }

pub spec fn Composition.has_sound_parts(self) -> Bool { 1 <= @part_count() <= 1000 }

pub spec fn repeated(words: [[u8]], times: Int) -> [[u8]] {
  claim result.size == max(times, 0) * words.size
  decreases max(times, 0)

  if times <= 0 { [] } else { repeated(words, times - 1) + words }
}

// The calling is one part's, and is called once for each.
pub spec fn Composition.all_words(self) -> [[u8]] { repeated(words_of(@calling), @part_count()) }

// How many leads a part has, if it's once through the order. An order of one word is that method
// alone.
pub spec fn Composition.leads_per_part(self, leads: [Lead]) -> Int? {
  if @parts is not none and leads.size > 1 { leads.size } else { none }
}

// The first lead, from 0, of the part that the next call after these is in. With a single method,
// the part before it ended with the lead in which its last call began.
pub spec fn Composition.first_lead(self, leads: [Lead], earlier: [PlacedCall]) -> Int {
  count = words_of(@calling).size
  if @parts is none or count == 0 { return 0 }
  parts_before = earlier.size / count
  if @leads_per_part(leads) is some(size) { return parts_before * size }
  last = earlier.get(parts_before * count - 1) else return 0
  lead_of(leads, last.start) + 1
}

pub spec fn Composition.is_in_part(self, lead: Int, first_lead: Int, leads: [Lead]) -> Bool {
  lead >= first_lead and if @leads_per_part(leads) is some(size) { lead < first_lead + size }
}

pub spec fn is_number(target: [u8]) -> Bool {
  target.size > 0 and every symbol in target { symbol is '0'..='9' }
}

// The earlier calls are over, and it's the right point of whichever lead this is.
pub spec fn is_chance(
  start: Int,
  starts_at: Int?,
  call_size: Int,
  leads: [Lead],
  earlier: [PlacedCall],
) -> Bool {
  lead_size = changes_of(leads, lead_of(leads, start)).size
  start >= 0
    and offset_in_lead(leads, start) == offset_of(starts_at, call_size, lead_size)
    and every call in earlier { call.start + call.changes.size <= start }
}

// Whether these changes would leave the bell in its place, if they were rung from number `start`.
pub spec fn Position.is_reached(
  self,
  leads: [Lead],
  earlier: [PlacedCall],
  start: Int,
  changes: [Change],
) -> Bool {
  bell_at(leads, earlier, start, origin_of(changes, @place - 1)) == @bell
}

pub spec fn is_first_reached(
  position: Position,
  placed: PlacedCall,
  starts_at: Int?,
  leads: [Lead],
  earlier: [PlacedCall],
  first_lead: Int,
) -> Bool {
  position.is_reached(leads, earlier, placed.start, placed.changes)
    and every start in 0..placed.start {
      not (lead_of(leads, start) >= first_lead
        and is_chance(start, starts_at, placed.changes.size, leads, earlier)
        and position.is_reached(leads, earlier, start, placed.changes))
    }
}

// Whether a word such as "bob@4" or "bob@H" asks for just this call, after the earlier ones, in the
// part that begins with `first_lead`.
pub spec fn Composition.asks_for(
  self,
  word: [u8],
  placed: PlacedCall,
  leads: [Lead],
  earlier: [PlacedCall],
  first_lead: Int,
) -> Bool {
  lead = lead_of(leads, placed.start)
  (name, some(target)) = word.cut('@') else return false
  call = @calls.first_where(each => each.name == name) else return false
  is_that_call = placed.name.bytes == name
    and spells(call.notation, placed.changes, @bells)
    and is_chance(placed.start, call.starts_at, placed.changes.size, leads, earlier)
    and @is_in_part(lead, first_lead, leads)

  if not is_that_call { return false }
  if is_number(target) {
    return placed.position is none and parsed_int(target) == lead - first_lead + 1
  }

  position = @positions.first_where(each => each.name == target) else return false
  placed.position is some(given)
    and given.bytes == position.name
    and is_first_reached(position, placed, call.starts_at, leads, earlier, first_lead)
}

pub spec fn Composition.asks_for_all(
  self,
  words: [[u8]],
  calls: [PlacedCall],
  leads: [Lead],
) -> Bool {
  calls.size == words.size and every i, word in words {
    @asks_for(word, calls[i], leads, calls[..i], @first_lead(leads, calls[..i]))
  }
}

// `can_call` only tries calls that the code's type can hold, so that type has to allow every start
// that NOTES.md does, and no other.
claim every start: Int {
  (ChangeNumber.of(start) is not none) == (0 <= start < 1 << 56)
}

// Whether there's any way to make the calls that these words ask for.
pub spec fn Composition.can_call(self, words: [[u8]]) -> Bool {
  any leads: List<Lead> {
    @spells_leads(leads) and any calls: List<PlacedCall> { @asks_for_all(words, calls, leads) }
  }
}

// Whether a band could be asked to ring it. It may still turn out to be false.
pub spec fn Composition.is_sound(self) -> Bool {
  2 <= @bells <= 33
    and @has_sound_leads()
    and @has_sound_calls(@calls.size)
    and @has_sound_positions(@positions.size)
    and @has_sound_parts()
    and @can_call(@all_words())
}

// Only an order of two or more words has to be rung once for each part.
pub spec fn Composition.describes_parts(self, schedule: Schedule) -> Bool {
  is_long = schedule.order.leads.size > 1
  schedule.parts.times_through_order() == (if is_long { @part_count() } else { 1 })
    and match schedule.parts {
      :undivided => @parts is none
      :by_calls(count) => @parts == count and not is_long
      :by_order(count) => @parts == count and is_long
    }
}

// Whether the schedule has the leads, the parts and the calls that the conductor wrote, and no
// others.
pub spec fn Composition.describes(self, schedule: Schedule) -> Bool {
  @describes_order(schedule.order)
    and @describes_parts(schedule)
    and @asks_for_all(@all_words(), schedule.calls, schedule.order.leads)
}

// If the call is at a position, and the rows get that far, they show the bell in its place.
pub spec fn Composition.is_in_position(self, call: PlacedCall, rows: [List<u8>]) -> Bool {
  row = rows.get(call.start + call.changes.size) else return true
  every position in @positions {
    if call.position is some(given) and given.bytes == position.name {
      row.get(position.place - 1) is some(bell) and bell == position.bell
    }
  }
}

// Whether the input that's refused is at fault, and is the first one that is.
pub spec fn Composition.deserves(self, refusal: Refusal) -> Bool {
  has_stage = 2 <= @bells <= 33
  has_method = has_stage and @has_sound_single_method()
  has_leads = has_stage and @has_sound_leads()
  has_calls = has_leads and @has_sound_calls(@calls.size)
  has_positions = has_calls and @has_sound_positions(@positions.size)
  match refusal.input {
    :bells => not has_stage and refusal.at is none
    :method => has_stage
      and not has_method
      and if @is_spliced() {
        refusal.at is none
      } else {
        points_to_fault(@method, @bells, refusal.at)
      }
    :named_method(index) => has_method and @is_first_bad_method(index, refusal.at)
    :order => has_method and @has_sound_methods(@methods.size) and match refusal.at {
      some(at) => @is_first_unknown_method(at)
      none => @is_spliced() and words_of(@order).size == 0
    }
    :call(index) => has_leads and @is_first_bad_call(index, refusal.at)
    :position(index) => has_calls and @is_first_bad_position(index) and refusal.at is none
    :parts => has_positions and not @has_sound_parts() and refusal.at is none
    :calling =>
      has_positions and @has_sound_parts() and refusal.at is some(at) and @is_first_bad_word(at)
  }
}

pub spec fn Composition.is_first_bad_method(self, index: Int, at: Int?) -> Bool {
  method = @methods.get(index) else return false
  @has_sound_methods(index)
    and not @has_sound_methods(index + 1)
    and if makes_sense(method.notation, @bells) {
      at is none
    } else {
      points_to_fault(method.notation, @bells, at)
    }
}

// A word of the order begins at this byte, and it's the first that doesn't name a method.
pub spec fn Composition.is_first_unknown_method(self, at: Int) -> Bool {
  if not 0 <= at < @order.size or is_space(@order[at]) { return false }
  words = words_of(@order)
  index = words.size - words_of(@order[at..]).size
  0 <= index < words.size
    and words[index..] == words_of(@order[at..])
    and (every i in 0..index { @has_method_named(words[i]) })
    and not @has_method_named(words[index])
}

pub spec fn Composition.is_first_bad_call(self, index: Int, at: Int?) -> Bool {
  call = @calls.get(index) else return false
  notation = call.notation
  @has_sound_calls(index)
    and not @has_sound_calls(index + 1)
    and if makes_sense(notation, @bells) {
      at is none
    } else {
      points_to_fault(notation, @bells, at)
    }
}

pub spec fn Composition.is_first_bad_position(self, index: Int) -> Bool {
  index < @positions.size and @has_sound_positions(index) and not @has_sound_positions(index + 1)
}

// A word begins at this byte. In some part, the words before it can be called, after all the
// earlier parts, but not with this one after them.
pub spec fn Composition.is_first_bad_word(self, at: Int) -> Bool {
  if not 0 <= at < @calling.size or is_space(@calling[at]) { return false }
  words = words_of(@calling)
  index = words.size - words_of(@calling[at..]).size
  0 <= index < words.size
    and words[index..] == words_of(@calling[at..])
    and any part in 0..@part_count() { @stops_after(part * words.size + index) }
}

pub spec fn Composition.stops_after(self, count: Int) -> Bool {
  0 <= count < @all_words().size
    and @can_call(@all_words()[..count])
    and not @can_call(@all_words()[..count + 1])
}
