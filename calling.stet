// Reads a calling, such as "bob@4 single@9", and adds its calls to a schedule.

import ./change { Change, all_fit }
import ./schedule { PlacedCall, Schedule }

// A call whose notation has been read. It begins `offset` changes into a lead.
pub data KnownCall { name: Text, offset: Size, changes: List<Change> }

// What's wrong with a name, a number or a word. Whoever catches it says which one.
pub data Mistake { reason: Text }

// `at` counts bytes from the start of the calling.
pub data BadWord { at: Size, word: Text, reason: Text }

const spaces = ascii_set(" \t\r\n")

// Refuses a name that a calling couldn't refer to.
pub fn check_name(name: Str, is_taken: Bool) fails Mistake {
  if name.is_empty() or name.has('@') or name.find_in(spaces) is not none {
    fail Mistake { reason: "a name has to be one word, with no @" }
  }

  if is_taken { fail Mistake { reason: "that name is used twice" } }
}

pub fn add_calls(edit schedule: Schedule, calling: Str, calls: Map<Text, KnownCall>) fails BadWord {
  proved require every _, call in calls { all_fit(call.changes, schedule.bells) }
  claim schedule.bells == old schedule.bells

  var at = calling.bytes.skip(0, spaces)
  while at < calling.size {
    end = at + (calling.bytes[at..].find_in(spaces) else calling.size - at)
    word = calling[at..end]
    add_call(edit schedule, word, calls) catch e { fail BadWord { at, word, reason: e.reason } }
    at = calling.bytes.skip(end, spaces)
  }
}

// Adds the call that a word such as "bob@4" asks for.
fn add_call(edit schedule: Schedule, word: Str, calls: Map<Text, KnownCall>) fails Mistake {
  proved require every _, call in calls { all_fit(call.changes, schedule.bells) }
  claim schedule.bells == old schedule.bells

  (name, some(lead)) = word.cut('@')
    else fail Mistake { reason: "write a call's name, an @, and where it falls" }

  call = calls.get(name) else fail Mistake { reason: "there's no call named \"{name}\"" }
  start = start_in_lead(schedule, call, lead)
  if start < schedule.end_of_calls() {
    fail Mistake { reason: "it would begin before the previous call is over" }
  }

  schedule.add(PlacedCall { name, start, changes: call.changes })
}

fn start_in_lead(schedule: Schedule, call: KnownCall, digits: Str) -> Size fails Mistake {
  if digits.is_empty() or not digits.bytes.all(byte => byte.is_digit()) {
    fail Mistake { reason: "a lead's number has to follow the @" }
  }

  too_far = Mistake { reason: "that lead is too far off to count" }
  lead = digits.to_int() else fail too_far
  if lead < 1 { fail Mistake { reason: "leads count from 1" } }
  Size.of(i128(lead - 1) * schedule.lead.size + call.offset) else fail too_far
}
