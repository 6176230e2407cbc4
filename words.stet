// Splits a calling or an order into its words.

import ./composition { is_space, words_of }

pub const spaces = ascii_set(" \t\r\n")

// `at` counts bytes from the start of the whole text.
pub data Word { at: Size, text: [u8] }

// The text's word with this index begins at this byte.
pub spec fn begins_word(text: [u8], at: Int, index: Int) -> Bool {
  0 <= at < text.size
    and not is_space(text[at])
    and 0 <= index < words_of(text).size
    and words_of(text[at..]) == words_of(text)[index..]
}

// Gives a text's words in turn.
pub type Words {
  pub readonly text: [u8],
  // How many words it has given.
  pub readonly given: ProofOnly<Int>,
  // Where the next word begins, or else the end of the text.
  at: Size,
}
  claim @at <= @text.size and (@at == @text.size or not is_space(@text[@at]))
  claim 0 <= @given <= @at and @given <= words_of(@text).size
  claim words_of(@text)[@given..] == words_of(@text[@at..])

pub fn Words.new(text: [u8]) -> Words {
  claim result.text == text and result.given == 0

  at = text.skip(0, spaces)
  proof spaces_are_skipped(text, 0, at)
  Words { text, given: proof_only(0), at }
}

pub fn Words.is_done(self) -> Bool {
  claim result == (@given == words_of(@text).size)

  @at >= @text.size
}

pub inline fn Words.next(edit self) -> Word? {
  spec index = old @given
  claim @text == old @text
  claim match result {
    some(word) => @given == index + 1
      and begins_word(@text, word.at, index)
      and word.text == words_of(@text)[index]
    none => @given == index and index == words_of(@text).size
  }

  if @is_done() { return none }
  (text, at) = (@text, @at)
  end = at + (text[at..].find_in(spaces) else text.size - at)

  @at = text.skip(end, spaces)
  @given = proof_only(@given + 1)
  proof spaces_are_skipped(text, end, @at)
  Word { at, text: text[at..end] }
}

proof fn spaces_are_skipped(text: [u8], from: Int, to: Int) {
  require 0 <= from <= to <= text.size, every at in from..to { is_space(text[at]) }
  claim words_of(text[from..]) == words_of(text[to..])
  decreases to - from

  if from < to { spaces_are_skipped(text, from + 1, to) }
}
