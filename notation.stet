// Reads place notation, such as "x16x16x16,12".

part proofs/notation

import ./change { Change, Stage, all_fit, number_of }
import ./notation_spec {
  all_have_meaning, all_mean, are_places, cut_mark, follows_place, has_meaning, is_cross, is_fault,
  is_gap, is_mark, makes, makes_sense, means, place_of, places_in, rung_words, section_words,
  spells, words_in,
}
import ./quoting { quote }

// Places here count from 1, as they do in the notation.
pub type Problem =
  | no_changes
  | stray_byte(u8)
  | unknown_symbol(Char)
  | place_too_high(Char)
  | place_out_of_order(Char)
  | cross_on_odd_stage
  | stranded(Int)
  | nothing_moves

// `at` counts bytes from the start of the notation.
pub data BadNotation { at: Size, problem: Problem }

const crosses = ascii_set("xX-")
const separators = ascii_set(". \t\r\n")
const ends_of_places = ascii_set("xX-. \t\r\n")

// Commas split the notation into sections. A section is mirrored about its last change if it
// begins with &, and isn't if it begins with +. Otherwise it's mirrored if there are any commas.
pub fn parse(notation: [u8], bells: Stage) -> List<Change> fails BadNotation {
  claim succeeds == makes_sense(notation, bells)
  claim if succeeds { all_fit(result, bells) and spells(notation, result, bells) }

  claim if fails fault { is_fault(notation, bells, fault.at, fault.problem) }

  has_commas = notation.has(',')
  var changes = List<Change>(), start = 0
  spec sections = notation.parts(',')
  spec var done = 0
  loop {
    invariant start == 0 or notation[start - 1] == ','
    invariant sections[done..] == notation[start..].parts(',')

    // The changes so far are those of the sections so far.
    invariant sections_spell(sections[..done], has_commas, changes, bells)

    end = start + notation[start..].find_or_end(',')
    first = notation[..end].skip(start, separators)
    mark = notation[..end].get(first)
    is_marked = mark == '&' or mark == '+'
    proof first_section(notation, start, end)
    proof mark_is_cut(notation, start, first, end)
    proof mark_comes_first(notation[..end], first)
    proof faults_stay(notation, end, bells)
    section = parse_section(notation[..end], if is_marked { first + 1 } else { first }, bells)

    spec before = changes
    changes.extend(section)
    if mark == '&' or (not is_marked and has_commas) {
      changes.append(section[..section.size - 1].reversed())
    }

    prove all_mean(section_words(sections[done], has_commas), changes[before.size..], bells)
    proof one_more_section(sections[..done + 1], has_commas, before, changes, bells)
    spec done += 1
    if end == notation.size { return changes }
    start = end + 1
  }
}

// Reads the changes from `start` to the end of the text.
fn parse_section(text: [u8], start: Size, bells: Stage) -> List<Change> fails BadNotation {
  require start <= text.size
  spec words = words_in(text[start..])
  proved require not follows_place(text, start), not text[start..].has(',')
  proved require every at in start..text.size { not is_mark(text, at) }
  claim succeeds == all_have_meaning(words, bells)
  claim if succeeds { all_fit(result, bells) and all_mean(words, result, bells) }
  claim if fails fault {
    if fault.problem is :no_changes {
      fault.at == start and every at in start..text.size { is_gap(text[at]) }
    } else {
      is_fault(text, bells, fault.at, fault.problem)
    }
  }

  var changes = List<Change>(), at = text.skip(start, separators)
  proof gaps_are_skipped(text, start, at)
  while at < text.size {
    invariant start <= at <= text.size and (at == text.size or not is_gap(text[at]))
    invariant changes.size <= words.size and words[changes.size..] == words_in(text[at..])
    invariant all_mean(words[..changes.size], changes, bells)
    invariant at == text.size or is_cross(text[at]) or not follows_place(text, at)
    invariant changes.size > 0 or every i in start..at { is_gap(text[i]) }

    var end = at + 1
    if not crosses.has(text[at]) {
      end = at + (text[at..].find_in(ends_of_places) else text.size - at)
    }

    prove words_in(text[at..]) == [text[at..end]] + words_in(text[end..])
    prove words[changes.size] == text[at..end]
    proof faults_stay(text, end, bells)
    changes.push(parse_change(text[..end], at, bells))
    at = text.skip(end, separators)
    proof gaps_are_skipped(text, end, at)
  }

  if changes.is_empty() { fail BadNotation { at: start, problem: :no_changes } }
  changes
}

// Reads the one word that runs from `at` to the end of the text.
fn parse_change(text: [u8], at: Size, bells: Stage) -> Change fails BadNotation {
  require at < text.size
  spec word = text[at..]
  proved require if is_cross(word[0]) { word.size == 1 } else { is_whole_word(text, at) }
  claim succeeds == has_meaning(word, bells)
  claim if succeeds { means(word, result, bells) }
  claim if fails fault {
    fault.problem is not :no_changes and is_fault(text, bells, fault.at, fault.problem)
  }

  if not crosses.has(text[at]) {
    return change_making(parse_places(text, at, bells), bells, at)
  }

  if bells % 2 == 1 {
    prove every change: Change { not means(word, change, bells) } by {
      cross_needs_even_stage(change)
    }

    fail BadNotation { at, problem: :cross_on_odd_stage }
  }

  change_making([], bells, at)
}

fn parse_places(text: [u8], start: Size, bells: Stage) -> List<Size> fails BadNotation {
  require start <= text.size
  proved require is_whole_word(text, start)
  spec written = text[start..].map(symbol => place_of(symbol))
  claim succeeds == are_places(written, bells)
  claim if succeeds { result == written }
  claim if fails fault {
    fault.problem is not :no_changes and is_fault(text, bells, fault.at, fault.problem)
  }

  var places = List<Size>()
  for at in start..text.size {
    invariant places == written[..at - start] and are_places(places, bells)

    // Each place so far took one byte, so this isn't inside a character.
    (symbol, _) = text.decode_char(at) else fail BadNotation { at, problem: :stray_byte(text[at]) }
    place = number_of(symbol) else fail BadNotation { at, problem: :unknown_symbol(symbol) }
    if place > bells { fail BadNotation { at, problem: :place_too_high(symbol) } }

    // Sorting these would hide a missing dot, and turn 36.12 into 1236.
    if places.last() is some(previous) and place <= previous {
      fail BadNotation { at, problem: :place_out_of_order(symbol) }
    }

    places.push(place)
  }

  places
}

// Ringers may leave out the first and last places, where the bell there has nobody to swap with.
fn change_making(places: [Size], bells: Stage, at: Size) -> Change fails BadNotation {
  proved require are_places(places, bells), places.size > 0 or bells % 2 == 0
  claim if succeeds { result.sources.size == bells and makes(result, places) }
  claim every change: Change {
    if change.sources.size == bells and makes(change, places) {
      succeeds and result.sources == change.sources
    }
  }

  claim if fails fault {
    fault.at == at and places.size > 0 and fault.problem is :stranded(_) | :nothing_moves
  }

  var stays = List.filled_by(bells, index => places.has(index + 1))
  if places.first() is some(lowest) and lowest % 2 == 0 { stays[0] = true }
  if places.last() is some(highest) and (bells - highest) % 2 == 1 { stays[bells - 1] = true }

  // No other choice of the first and last places would make a change.
  prove every change: Change {
    if change.sources.size == bells and makes(change, places) { change.keeps(stays) }
  } by {
    ends_are_implied(change, places)
  }

  if not stays.has(false) { fail BadNotation { at, problem: :nothing_moves } }

  Change(stays) catch stranded {
    fail BadNotation { at, problem: :stranded(stranded.place + 1) }
  }
}

pub fn Problem.explain(self, bells: Stage) -> Text {
  match self {
    :no_changes => "a change is needed here"
    :stray_byte(byte) => "the byte {quote([byte])} isn't part of a UTF-8 character"
    :unknown_symbol(symbol) => "'{symbol}' isn't a place, a cross or a dot"
    :place_too_high(symbol) => "there's no place {symbol} on {bells} bells"
    :place_out_of_order(symbol) => {
      "place {symbol} isn't higher than the one before it, so a dot may be missing"
    }
    :cross_on_odd_stage => "a cross swaps all the bells in pairs, which {bells} bells can't do"
    :stranded(place) => "the bell in place {place} has to move, but has no neighbor to swap with"
    :nothing_moves => "all {bells} bells would stay where they are"
  }
}
