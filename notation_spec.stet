// What place notation means, as README.md gives it. Only claims use this, and it shares no code
// with the reader in notation.stet.

import ./change { Change }
import ./notation { Problem }

// The place or bell that a symbol stands for, or 0 if it isn't one.
pub spec fn place_of(symbol: u8) -> Int {
  letter = if 'a' <= symbol <= 'z' { symbol - 32 } else { symbol }
  match letter {
    '1'..='9' => letter - '1' + 1
    '0' => 10
    'E' => 11
    'T' => 12
    'A'..='D' => letter - 'A' + 13
    'F'..='H' => letter - 'F' + 17
    'J'..='N' => letter - 'J' + 20
    'P'..='S' => letter - 'P' + 25
    'U'..='W' => letter - 'U' + 29
    'Y'..='Z' => letter - 'Y' + 32
    else => 0
  }
}

// These places all exist, and each is higher than the one before.
pub spec fn are_places(places: [Int], bells: Int) -> Bool {
  (every place in places { 1 <= place <= bells })
    and every i in 1..places.size { places[i - 1] < places[i] }
}

// The bells in these places stay, and the rest move, except perhaps the first and the last. There's
// no rule here for when those two are implied, since only one choice makes a change.
pub spec fn makes(change: Change, places: [Int]) -> Bool {
  bells = change.sources.size
  (any at, source in change.sources { source != at }) and every at, source in change.sources {
    may_be_implied = places.size > 0 and (at == 0 or at == bells - 1)
    if places.has(at + 1) { source == at } else { source != at or may_be_implied }
  }
}

pub spec fn is_cross(symbol: u8) -> Bool { symbol is 'x' | 'X' | '-' }
pub spec fn is_gap(symbol: u8) -> Bool { symbol is '.' | ' ' | '\t' | '\r' | '\n' }

// The places that a word lists. A cross has none.
pub spec fn places_in(word: [u8]) -> [Int] {
  if word.size == 1 and is_cross(word[0]) { [] } else { word.map(symbol => place_of(symbol)) }
}

// Whether a word, such as "14" or "x", stands for this change.
pub spec fn means(word: [u8], change: Change, bells: Int) -> Bool {
  change.sources.size == bells
    and are_places(places_in(word), bells)
    and makes(change, places_in(word))
}

pub spec fn has_meaning(word: [u8], bells: Int) -> Bool {
  any change: Change { means(word, change, bells) }
}

// A cross is a word by itself. Any other word runs up to a cross or a gap.
pub spec fn words_in(text: [u8]) -> [[u8]] {
  decreases text.size

  first = text.first() else return []
  if is_gap(first) { return words_in(text[1..]) }
  if is_cross(first) { return [text[..1]] + words_in(text[1..]) }
  size = text.find_where(symbol => is_gap(symbol) or is_cross(symbol)) else text.size
  [text[..size]] + words_in(text[size..])
}

pub spec fn all_mean(words: [[u8]], changes: [Change], bells: Int) -> Bool {
  changes.size == words.size and every i, word in words { means(word, changes[i], bells) }
}

pub spec fn all_have_meaning(words: [[u8]], bells: Int) -> Bool {
  words.size > 0 and every word in words { has_meaning(word, bells) }
}

// A section's first symbol that isn't a gap may be a mark. This gives that, and what's after it.
pub spec fn cut_mark(section: [u8]) -> (u8?, [u8]) {
  first = section.find_where(symbol => not is_gap(symbol)) else return (none, [])
  if section[first] is '&' | '+' {
    (section[first], section[first + 1..])
  } else {
    (none, section[first..])
  }
}

pub spec fn mirrored(words: [[u8]]) -> [[u8]] {
  if words.size == 0 { [] } else { words + words[..words.size - 1].reversed() }
}

pub spec fn section_words(section: [u8], has_commas: Bool) -> [[u8]] {
  (mark, rest) = cut_mark(section)
  is_mirrored = if mark is some(symbol) { symbol == '&' } else { has_commas }
  if is_mirrored { mirrored(words_in(rest)) } else { words_in(rest) }
}

// One word for each change that's rung, in order.
pub spec fn rung_words(notation: [u8]) -> [[u8]] {
  notation.parts(',').flat_map(section => section_words(section, notation.has(',')))
}

// Every section has a word, and every word stands for a change on this many bells.
pub spec fn makes_sense(notation: [u8], bells: Int) -> Bool {
  every section in notation.parts(',') { all_have_meaning(words_in(cut_mark(section).1), bells) }
}

// Whether the notation stands for just these changes.
pub spec fn spells(notation: [u8], changes: [Change], bells: Int) -> Bool {
  makes_sense(notation, bells) and all_mean(rung_words(notation), changes, bells)
}

// The places that are written from here on, up to the first symbol that isn't one.
pub spec fn places_from(notation: [u8], at: Int) -> [u8] {
  if not 0 <= at <= notation.size { return [] }
  rest = notation[at..]
  rest[..rest.find_where(symbol => place_of(symbol) == 0) else rest.size]
}

pub spec fn follows_place(notation: [u8], at: Int) -> Bool {
  0 < at <= notation.size and place_of(notation[at - 1]) > 0
}

// An & or a + that's where it may be, with only gaps before it in its section.
pub spec fn is_mark(notation: [u8], at: Int) -> Bool {
  notation.get(at) is some('&' | '+')
    and every i in 0..at { notation[i..at].has(',') or is_gap(notation[i]) }
}

// The section around this point has nothing but gaps, and perhaps a mark before the point.
pub spec fn is_in_empty_section(notation: [u8], at: Int) -> Bool {
  0 <= at <= notation.size
    and (every i in 0..at {
      notation[i..at].has(',') or is_gap(notation[i]) or notation[i] is '&' | '+'
    })
    and every i in at..notation.size { notation[at..i + 1].has(',') or is_gap(notation[i]) }
}

// Whether someone who looks at this byte of the notation would find this problem there.
pub spec fn is_fault(notation: [u8], bells: Int, at: Int, problem: Problem) -> Bool {
  if problem is :no_changes { return is_in_empty_section(notation, at) }
  symbol = notation.get(at) else return false
  match problem {
    :stray_byte(named) => named == symbol and symbol >= 128
    :unknown_symbol(_) => place_of(symbol) == 0
      and not (is_cross(symbol) or is_gap(symbol) or symbol == ',')
      and not is_mark(notation, at)
    :place_too_high(named) => Int(named) == symbol and place_of(symbol) > bells
    :place_out_of_order(named) =>
      Int(named) == symbol and at > 0 and 0 < place_of(symbol) <= place_of(notation[at - 1])
    :cross_on_odd_stage => is_cross(symbol) and bells % 2 == 1
    else => place_of(symbol) > 0
      and not follows_place(notation, at)
      and not has_meaning(places_from(notation, at), bells)
  }
}

pub spec fn points_to_fault(notation: [u8], bells: Int, at: Int?) -> Bool {
  at is some(offset) and any problem: Problem { is_fault(notation, bells, offset, problem) }
}
