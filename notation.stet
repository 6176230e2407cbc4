// Reads place notation, such as "x16x16x16,12".

part proofs/notation

import ./change { Change, Stage, all_fit, number_of }
import ./notation_spec { are_places, makes, place_of }

// Places here count from 1, as they do in the notation.
pub type Problem =
  | no_changes
  | unknown_symbol(Char)
  | place_too_high(Char)
  | place_out_of_order(Char)
  | cross_on_odd_stage
  | stranded(Int)
  | nothing_moves

// `at` counts bytes from the start of the notation.
pub data BadNotation { at: Size, problem: Problem }

const crosses = ascii_set("xX-")
const separators = ascii_set(". \t\r\n")
const ends_of_places = ascii_set("xX-. \t\r\n")

// Commas split the notation into sections. A section is mirrored about its last change if it
// begins with &, and isn't if it begins with +. Otherwise it's mirrored if there are any commas.
pub fn parse(notation: Str, bells: Stage) -> List<Change> fails BadNotation {
  claim if succeeds { all_fit(result, bells) }

  has_commas = notation.has(',')
  var changes = List<Change>(), start = 0
  loop {
    end = start + notation.bytes[start..].find_or_end(',')
    first = notation.bytes[..end].skip(start, separators)
    mark = notation.bytes[..end].get(first)
    is_marked = mark == '&' or mark == '+'
    section = parse_section(notation[..end], if is_marked { first + 1 } else { first }, bells)

    changes.extend(section)
    if mark == '&' or (not is_marked and has_commas) {
      changes.append(section[..section.size - 1].reversed())
    }

    if end == notation.size { return changes }
    start = end + 1
  }
}

// Reads the changes from `start` to the end of the text.
fn parse_section(text: Str, start: Size, bells: Stage) -> List<Change> fails BadNotation {
  require start <= text.size
  claim if succeeds { all_fit(result, bells) }

  var changes = List<Change>(), at = text.bytes.skip(start, separators)
  while at < text.size {
    var end = at + 1
    if crosses.has(text[at]) {
      if bells % 2 == 1 { fail BadNotation { at, problem: :cross_on_odd_stage } }
      changes.push(change_making([], bells, at))
    } else {
      end = at + (text.bytes[at..].find_in(ends_of_places) else text.size - at)
      changes.push(change_making(parse_places(text[..end], at, bells), bells, at))
    }

    at = text.bytes.skip(end, separators)
  }

  if changes.is_empty() { fail BadNotation { at: start, problem: :no_changes } }
  changes
}

fn parse_places(text: Str, start: Size, bells: Stage) -> List<Size> fails BadNotation {
  require start <= text.size
  spec written = text.bytes[start..].map(symbol => place_of(symbol))
  claim succeeds == are_places(written, bells)
  claim if succeeds { result == written }

  var places = List<Size>()
  for at in start..text.size {
    invariant places == written[..at - start] and are_places(places, bells)

    // Each place so far took one byte, so this isn't inside a character.
    (symbol, _) = text.bytes.decode_char(at) else panic("places are written in ASCII")
    place = number_of(symbol) else fail BadNotation { at, problem: :unknown_symbol(symbol) }
    if place > bells { fail BadNotation { at, problem: :place_too_high(symbol) } }

    // Sorting these would hide a missing dot, and turn 36.12 into 1236.
    if places.last() is some(previous) and place <= previous {
      fail BadNotation { at, problem: :place_out_of_order(symbol) }
    }

    places.push(place)
  }

  places
}

// Ringers may leave out the first and last places, where the bell there has nobody to swap with.
fn change_making(places: [Size], bells: Stage, at: Size) -> Change fails BadNotation {
  proved require are_places(places, bells), places.size > 0 or bells % 2 == 0
  claim if succeeds { result.sources.size == bells and makes(result, places) }
  claim every change: Change {
    if change.sources.size == bells and makes(change, places) {
      succeeds and result.sources == change.sources
    }
  }

  var stays = List.filled_by(bells, index => places.has(index + 1))
  if places.first() is some(lowest) and lowest % 2 == 0 { stays[0] = true }
  if places.last() is some(highest) and (bells - highest) % 2 == 1 { stays[bells - 1] = true }

  prove every change: Change {
    if change.sources.size == bells and makes(change, places) { change.keeps(stays) }
  } by {
    ends_are_implied(change, places)
  }

  if not stays.has(false) { fail BadNotation { at, problem: :nothing_moves } }

  Change(stays) catch stranded {
    fail BadNotation { at, problem: :stranded(stranded.place + 1) }
  }
}

pub fn Problem.explain(self, bells: Stage) -> Text {
  match self {
    :no_changes => "a change is needed here"
    :unknown_symbol(symbol) if symbol.is_unsafe_to_print() => {
      "U+{Int(symbol).hex(4).upper_ascii()} isn't a place, a cross or a dot"
    }
    :unknown_symbol(symbol) => "'{symbol}' isn't a place, a cross or a dot"
    :place_too_high(symbol) => "there's no place {symbol} on {bells} bells"
    :place_out_of_order(symbol) => {
      "place {symbol} isn't higher than the one before it, so a dot may be missing"
    }
    :cross_on_odd_stage => "a cross swaps all the bells in pairs, which {bells} bells can't do"
    :stranded(place) => "the bell in place {place} has to move, but has no neighbor to swap with"
    :nothing_moves => "all {bells} bells would stay where they are"
  }
}
