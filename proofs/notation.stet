// Lemmas for the claims in notation.stet.

part of notation

// In a run of bells that all move, they go up and down by turns.
proof fn moving_bells_pair_off(change: Change, from: Int, to: Int) {
  require 0 <= from <= to < change.sources.size
  require every at in from..=to { change.sources[at] != at }
  claim (change.sources[to] - to == change.sources[from] - from) == ((to - from) % 2 == 0)
  decreases to - from

  if from < to { moving_bells_pair_off(change, from, to - 1) }
}

// Whether the first and last bells stay follows from the lowest and highest places that are
// written.
proof fn ends_are_implied(change: Change, places: [Int]) {
  require are_places(places, change.sources.size), makes(change, places)

  spec bells = change.sources.size
  claim if places.first() is some(lowest) {
    (change.sources[0] == 0) == (lowest == 1 or lowest % 2 == 0)
  }

  claim if places.last() is some(highest) {
    (change.sources[bells - 1] == bells - 1) == (highest == bells or (bells - highest) % 2 == 1)
  }

  if places.size > 0 {
    lowest = places[0]
    highest = places[places.size - 1]
    if lowest > 2 { moving_bells_pair_off(change, 1, lowest - 2) }
    if highest < bells - 1 { moving_bells_pair_off(change, highest, bells - 2) }
  }
}

proof fn cross_needs_even_stage(change: Change) {
  claim if makes(change, []) { change.sources.size % 2 == 0 }

  if makes(change, []) { moving_bells_pair_off(change, 0, change.sources.size - 1) }
}

proof fn gaps_are_skipped(text: [u8], from: Int, to: Int) {
  require 0 <= from <= to <= text.size, every at in from..to { is_gap(text[at]) }
  claim words_in(text[from..]) == words_in(text[to..])
  decreases to - from

  if from < to { gaps_are_skipped(text, from + 1, to) }
}

proof fn first_section(notation: [u8], start: Int, end: Int) {
  require 0 <= start <= end <= notation.size, not notation[start..end].has(',')
  require end == notation.size or notation[end] == ','
  claim notation[start..].parts(',')
    == [notation[start..end]]
      + if end == notation.size { [] } else { notation[end + 1..].parts(',') }
}

// `first` is the section's first symbol that isn't a gap, or else its end.
proof fn mark_is_cut(notation: [u8], start: Int, first: Int, end: Int) {
  require 0 <= start <= first <= end <= notation.size
  require every at in start..first { is_gap(notation[at]) }
  require first == end or not is_gap(notation[first])

  spec cut = cut_mark(notation[start..end])
  claim if first < end and notation[first] is '&' | '+' {
    cut.0 == notation[first] and cut.1 == notation[..end][first + 1..]
  } else {
    cut.0 is none and cut.1 == notation[..end][first..]
  }
}

proof fn mark_comes_first(text: [u8], first: Int) {
  require 0 <= first <= text.size, first == text.size or not is_gap(text[first])
  require not text[first..].has(',')
  claim every at in first + 1..text.size { not is_mark(text, at) }
}

// These sections make sense, and stand for these changes.
spec fn sections_spell(sections: [[u8]], has_commas: Bool, changes: [Change], bells: Int) -> Bool {
  (every section in sections { all_have_meaning(words_in(cut_mark(section).1), bells) })
    and all_mean(sections.flat_map(section => section_words(section, has_commas)), changes, bells)
}

proof fn one_more_section(
  sections: [[u8]],
  has_commas: Bool,
  before: [Change],
  after: [Change],
  bells: Int,
) {
  spec last = sections.size - 1

  require last >= 0,
    before.is_prefix_of(after),
    sections_spell(sections[..last], has_commas, before, bells)
  require all_have_meaning(words_in(cut_mark(sections[last]).1), bells)
  require all_mean(section_words(sections[last], has_commas), after[before.size..], bells)

  claim sections_spell(sections, has_commas, after, bells)
}

// A word of places, or of mistakes, begins here and runs to the end of the text.
spec fn is_whole_word(text: [u8], at: Int) -> Bool {
  at >= 0 and not follows_place(text, at) and every i in at..text.size {
    not (is_cross(text[i]) or is_gap(text[i]) or text[i] == ',' or is_mark(text, i))
  }
}

// A fault in the start of a text is a fault in all of it, unless it was cut in the middle of a
// word.
proof fn faults_stay(text: [u8], end: Int, bells: Int) {
  require 0 <= end <= text.size
  require end == text.size or place_of(text[end]) == 0 or not follows_place(text, end)
  claim every at in 0..end {
    every problem: Problem {
      if problem is not :no_changes and is_fault(text[..end], bells, at, problem) {
        is_fault(text, bells, at, problem)
      }
    }
  }
}

// Notation never has two meanings, so the reader has nothing to guess.
pub proof fn spelling_is_unique(notation: [u8], a: [Change], b: [Change], bells: Int) {
  require spells(notation, a, bells), spells(notation, b, bells)
  claim a == b

  prove every i, word in rung_words(notation) { a[i] == b[i] } by {
    places_make_one_change(places_in(word), a[i], b[i])
  }
}

proof fn places_make_one_change(places: [Int], a: Change, b: Change) {
  require a.sources.size == b.sources.size, are_places(places, a.sources.size)
  require makes(a, places), makes(b, places)
  claim a == b

  ends_are_implied(a, places)
  ends_are_implied(b, places)
  same_start(a, b, a.sources.size)
}

proof fn same_start(a: Change, b: Change, count: Int) {
  require a.sources.size == b.sources.size, 0 <= count <= a.sources.size
  require every at, source in a.sources { (source == at) == (b.sources[at] == at) }
  claim every at in 0..count { a.sources[at] == b.sources[at] }
  decreases count

  if count > 0 { same_start(a, b, count - 1) }
}
