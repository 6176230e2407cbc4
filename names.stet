// Refuses a name that an order or a calling couldn't refer to, or that a report couldn't give.

import ./composition { Mistake, is_name }
import ./words { spaces }

pub fn check_name(name: [u8], is_taken: Bool) fails Mistake {
  claim succeeds == (is_name(name) and not is_taken)

  check_printable_and_new(read_word(name), is_taken)
}

// A calling writes a position's name where it could write a lead's number.
pub fn check_position_name(name: [u8], is_taken: Bool) fails Mistake {
  claim succeeds == (is_name(name) and not is_taken and name[0] is not '0'..='9')

  // Only the first mistake is given. A name has to be a word before its first character matters,
  // and a control character is only blamed if there's nothing else wrong with the name's text.
  word = read_word(name)
  if word[0].is_digit() {
    fail Mistake { reason: "a name that begins with a digit would be taken for a lead's number" }
  }

  check_printable_and_new(word, is_taken)
}

inline fn read_word(name: [u8]) -> Str fails Mistake {
  if name.is_empty() or name.has('@') or name.find_in(spaces) is not none {
    fail Mistake { reason: "a name has to be one word, with no @" }
  }

  name.utf8() else fail Mistake { reason: "a name has to be written in UTF-8" }
}

inline fn check_printable_and_new(word: Str, is_taken: Bool) fails Mistake {
  if word.has_controls() {
    fail Mistake { reason: "a name can't have a control character" }
  }

  if is_taken { fail Mistake { reason: "that name is used twice" } }
}
