// Reads a calling, such as "bob@4 single@9" or "bob@W single@H", and adds its calls to a schedule.

import ./change { Change, Row, all_fit, rounds }
import ./schedule { ChangeNumber, PlacedCall, Schedule }

// A call whose notation has been read. It begins `offset` changes into a lead.
pub data KnownCall { name: Text, offset: Size, changes: List<Change> }

// A calling position: the next time that a call would leave this bell in this place. In Major, Home
// is bell 8 in place 8, and Wrong is bell 8 in place 7.
pub data Position {
  // What the calling knows it by, such as "H". It can't have spaces or an @, or begin with a digit.
  name: Text,
  bell: Int,
  place: Int,
}

// What the names in a calling stand for.
pub data Vocabulary { calls: Map<Text, KnownCall>, positions: Map<Text, Position> }

spec fn Vocabulary.fits(self, bells: Int) -> Bool {
  (every _, call in @calls { all_fit(call.changes, bells) })
    and every _, position in @positions { 1 <= position.place <= bells }
}

// What's wrong with a name, a number or a word. Whoever catches it says which one.
pub data Mistake { reason: Text }

// `at` counts bytes from the start of the calling.
pub data BadWord { at: Size, word: Text, reason: Text }

const spaces = ascii_set(" \t\r\n")

// Refuses a name that a calling couldn't refer to.
pub fn check_name(name: Str, is_taken: Bool) fails Mistake {
  if name.is_empty() or name.has('@') or name.find_in(spaces) is not none {
    fail Mistake { reason: "a name has to be one word, with no @" }
  }

  if is_taken { fail Mistake { reason: "that name is used twice" } }
}

pub fn add_calls(edit schedule: Schedule, calling: Str, vocabulary: Vocabulary) fails BadWord {
  proved require vocabulary.fits(schedule.bells), schedule.calls.is_empty()
  claim schedule.bells == old schedule.bells

  var row: Row? = rounds(schedule.bells), at = calling.bytes.skip(0, spaces)
  while at < calling.size {
    end = at + (calling.bytes[at..].find_in(spaces) else calling.size - at)
    word = calling[at..end]
    row = add_call(edit schedule, word, vocabulary, row) catch e {
      fail BadWord { at, word, reason: e.reason }
    }

    at = calling.bytes.skip(end, spaces)
  }
}

// Adds the call that one word asks for. `row` is the row just after the previous call, and the
// result is the row just after this one. That isn't worked out for a numbered lead, which could be
// much further off than the touch will ever get.
fn add_call(edit schedule: Schedule, word: Str, vocabulary: Vocabulary, take row: Row?) -> Row?
    fails Mistake {
  proved require vocabulary.fits(schedule.bells)
  require if row is some(known) { known.size == schedule.bells }
  claim schedule.bells == old schedule.bells
  claim if succeeds and result is some(next) { next.size == schedule.bells }

  (name, some(target)) = word.cut('@')
    else fail Mistake { reason: "write a call's name, an @, and where it falls" }

  call = vocabulary.calls.get(name) else fail Mistake { reason: "there's no call named \"{name}\"" }
  if not target.is_empty() and target.bytes.all(byte => byte.is_digit()) {
    start = start_in_lead(schedule, call, target)
    schedule.add(PlacedCall { name, start, changes: call.changes })
    return none
  }

  position = vocabulary.positions.get(target)
    else fail Mistake { reason: "\"{target}\" isn't a lead's number or a position's name" }

  before = row else fail Mistake { reason: "a position can't come after a lead's number" }
  (start, after) = start_at_position(schedule, call, position, before)
  schedule.add(PlacedCall { name, position: target, start, changes: call.changes })
  after
}

fn start_in_lead(schedule: Schedule, call: KnownCall, digits: Str) -> ChangeNumber fails Mistake {
  claim if succeeds { result >= schedule.end_of_calls() }

  too_far = Mistake { reason: "that lead is too far off to count" }
  lead = digits.to_int() else fail too_far
  if lead < 1 { fail Mistake { reason: "leads count from 1" } }

  start = ChangeNumber.of(i128(lead - 1) * schedule.lead.size + call.offset) else fail too_far
  if start < schedule.end_of_calls() {
    fail Mistake { reason: "it would begin before the previous call is over" }
  }

  start
}

// Rings on from the previous call, and tries this one in each lead. Returns the change at which it
// begins, and the row that it leads to.
fn start_at_position(
  schedule: Schedule,
  call: KnownCall,
  position: Position,
  take from: Row,
) -> (ChangeNumber, Row) fails Mistake {
  require from.size == schedule.bells, 1 <= position.place <= schedule.bells
  proved require all_fit(call.changes, schedule.bells)
  claim if succeeds {
    result.0 >= schedule.end_of_calls() and result.1.size == schedule.bells
  }

  // After as many leads as there are bells, a bell has been in every place that it ever will.
  first = schedule.end_of_calls()
  var row = from
  for count in first..first + schedule.bells * schedule.lead.size {
    number = ChangeNumber.of(count) else panic("nobody rings 2^56 changes, one at a time")
    if number % schedule.lead.size == call.offset {
      var after = copy row
      for change in call.changes { after = change.apply(after) }
      if after[position.place - 1] == position.bell { return (number, after) }
    }

    row = schedule.ring(number, row)
  }

  fail Mistake {
    reason: "from here, that call never leaves bell {position.bell} in place {position.place}",
  }
}
