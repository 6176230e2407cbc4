// Makes up compositions on any number of bells, writes them in all the ways that README.md allows,
// and compares the library with the slow ringer.

import random { Rng }

import ../bellproof { prove_composition }
import ../composition { Call, Composition, Method, Position, Refusal }
import ../touch { Verdict }
import ./ringer { Band, Kind, Named, Target, Word, alphabet }

fn pick(edit rng: Rng, choices: [Str]) -> Text { choices[rng.below(choices.size)] }

fn invent_space(edit rng: Rng) -> Text { pick(edit rng, [" ", "\t", "\r\n "]) }

fn invent_change(edit rng: Rng, bells: Int) -> Text {
  loop {
    var places = "", at = 0
    while at < bells {
      is_made = at == bells - 1 or rng.below(4) == 0
      if is_made { places.push(alphabet[at]) }
      at += if is_made { 1 } else { 2 }
    }

    if places.size < bells {
      return if places == "" { "x" } else { places }
    }
  }
}

fn invent_changes(edit rng: Rng, bells: Int, most: Int) -> List<Text> {
  List.filled_by(rng.between(1, most), _ => invent_change(edit rng, bells))
}

// The first and last places can be left out, as long as some place is still written.
fn write_change(edit rng: Rng, change: Str, bells: Int) -> Text {
  if change == "x" { return pick(edit rng, ["x", "X", "-"]) }

  var places = change
  if places.size > 1 and rng.chance(0.5) { places = places.trim_prefix("1") }
  if places.size > 1 and rng.chance(0.5) { places = places.trim_suffix(alphabet[bells - 1..bells]) }
  if rng.chance(0.5) { places.lower_ascii() } else { places }
}

fn write_changes(edit rng: Rng, changes: [Text], bells: Int) -> Text {
  var text = ""
  for i, change in changes {
    needs_gap = i > 0 and change != "x" and changes[i - 1] != "x"
    if needs_gap or rng.chance(0.2) { text.add(pick(edit rng, [".", " ", " . ", "\t", "\r\n"])) }
    text.add(write_change(edit rng, change, bells))
  }

  text
}

// Returns the notation, and the changes that it stands for.
fn invent_notation(edit rng: Rng, bells: Int, sections: Int, most: Int) -> (Text, List<Text>) {
  var texts = List<Text>(), changes = List<Text>()
  for _ in 0..sections {
    section = invent_changes(edit rng, bells, most)
    mark = pick(edit rng, ["", "", "&", "+"])
    texts.push("{pick(edit rng, ["", " "])}{mark}{write_changes(edit rng, section, bells)}")

    changes.extend(section)
    if mark == "&" or (mark == "" and sections > 1) {
      for i in reverse 0..section.size - 1 { changes.push(section[i]) }
    }
  }

  (texts.join(","), changes)
}

fn invent_method(edit rng: Rng, bells: Int) -> (Text, List<Text>) {
  (sections, longest) = (rng.between(1, 3), if rng.chance(0.8) { 4 } else { 24 })
  invent_notation(edit rng, bells, sections, longest)
}

// Gives the composition its methods and any order, and returns them as the ringer knows them.
fn invent_leads(
  edit rng: Rng,
  edit composition: Composition,
  is_spliced: Bool,
) -> (List<Named>, List<Size>) {
  if not is_spliced {
    (notation, lead) = invent_method(edit rng, composition.bells)
    composition.method = notation.bytes
    return ([Named { name: "", lead }], [0])
  }

  methods = List.filled_by(rng.between(1, 4), index => {
    name = "{pick(edit rng, ["bob", "P", "é", "4"])}{index}"
    (notation, lead) = invent_method(edit rng, composition.bells)
    composition.methods.push(Method { name: name.bytes, notation: notation.bytes })
    Named { name, lead }
  })

  order = List.filled_by(rng.between(1, 6), _ => Size(rng.below(methods.size)))
  for index in order {
    composition.order.extend("{methods[index].name}{invent_space(edit rng)}")
  }

  (methods, order)
}

// Defines some calls that fit a lead of this size, and returns them as the ringer knows them.
fn invent_calls(edit rng: Rng, edit composition: Composition, lead_size: Int) -> List<Kind> {
  List.filled_by(rng.between(1, 12), index => {
    name = "{pick(edit rng, ["bob", "Bob", "é", "4"])}{index}"
    (notation, changes) = invent_notation(edit rng, composition.bells, 1, 3)
    ends_with_lead = changes.size <= lead_size and rng.chance(0.5)
    starts_at: Int? = if ends_with_lead { none } else { rng.below(lead_size) + 1 }
    composition.calls.push(Call { name: name.bytes, notation: notation.bytes, starts_at })
    Kind { name, changes, starts_at }
  })
}

// Defines a new position.
fn invent_position(edit rng: Rng, edit composition: Composition) -> Position {
  position = Position {
    name: "P{composition.positions.size}".bytes,
    bell: rng.between(1, composition.bells),
    place: rng.between(1, composition.bells),
  }

  composition.positions.push(position)
  position
}

// Gives the composition its methods and its calls. Returns a band that's ready to ring those
// methods, and the calls as it knows them.
fn invent_setup(
  edit rng: Rng,
  edit composition: Composition,
  is_spliced: Bool,
) -> (Band, List<Kind>) {
  (methods, order) = invent_leads(edit rng, edit composition, is_spliced)
  longest = order.map(index => methods[index].lead.size).max() else panic("the order has a lead")
  (Band(composition.bells, methods, order), invent_calls(edit rng, edit composition, longest))
}

// Returns the verdict's name, or "refused", once the library and the ringer have agreed.
fn compare(bells: Int, seed: Int, is_spliced: Bool) -> Text {
  var rng = random.new(seed), composition = Composition { bells }
  (ready, kinds) = invent_setup(edit rng, edit composition, is_spliced)
  var band = copy ready

  // A position that never comes up is usually left out, so that callings can be long.
  most = if rng.chance(0.5) { 2 } else { 30 }
  for _ in 0..rng.between(0, most) + rng.between(0, most) {
    kind = kinds[rng.below(kinds.size)]
    if rng.chance(0.5) {
      // Some waits are long enough for every bell to be back in its place more than once.
      wait = rng.below(if rng.chance(0.05) { 3 * bells } else { 4 })
      composition.calling.extend("{band.call_after(kind, wait)} ")
      continue
    }

    position = invent_position(edit rng, edit composition)
    word = "{kind.name}@{position.name.utf8_lossy()}"
    if band.call_at(kind, position) {
      composition.calling.extend("{word}{invent_space(edit rng)}")
    } else if rng.chance(0.1) {
      at = composition.calling.size
      composition.calling.extend(word)
      expect_refusal(composition, at, "In the calling, at ")
      return "refused"
    }
  }

  name_verdict(band.expect_report(composition))
}

fn expect_refusal(composition: Composition, at: Size, opening: Str) {
  expect prove_composition(composition) fails refusal
    and refusal.input == :calling
    and refusal.at == at
    and refusal.explanation.starts_with(opening)
}

fn name_verdict(verdict: Verdict) -> Text {
  match verdict {
    :passes => "passes"
    :repeats(_) => "repeats"
    :never_comes_round(_) => "never comes round"
    :rounds_too_soon(_) => "too soon"
  }
}

test "the library agrees with the slow ringer on every stage, and every outcome comes up" {
  is_spliced = each(false, true)
  var outcomes = Set<Text>()
  for bells in 2..=33 {
    for round in 0..8 {
      outcomes.add(compare(bells, 100 * bells + round, is_spliced))
    }
  }

  expect outcomes == Set.of(["passes", "repeats", "never comes round", "too soon", "refused"])
}

type Bells = Int where 2 <= it <= 33

test "the library agrees with the slow ringer on a new composition" (bells: Bells, seed: Int) {
  _ = compare(bells, seed, false)
}

test "the library agrees with the slow ringer on new spliced" (bells: Bells, seed: Int) {
  _ = compare(bells, seed, true)
}

// Returns a lead's number or a new position, and how it's written.
fn invent_target(edit rng: Rng, edit composition: Composition) -> (Target, Text) {
  if rng.chance(0.5) {
    number = rng.between(1, 7)
    return (:lead(number), "{number}")
  }

  position = invent_position(edit rng, edit composition)
  (:position(position), position.name.utf8_lossy())
}

// Like `compare`, for a composition in parts.
fn compare_parts(bells: Int, seed: Int, is_spliced: Bool) -> Text {
  var rng = random.new(seed)
  parts = rng.between(1, 5)
  var composition = Composition { bells, parts }
  (ready, kinds) = invent_setup(edit rng, edit composition, is_spliced)

  // A word is usually left out if the first part couldn't be called with it, and often if a later
  // one couldn't.
  var words = List<Word>(), starts = List<Size>()
  for _ in 0..rng.between(0, 8) {
    kind = kinds[rng.below(kinds.size)]
    (target, written) = invent_target(edit rng, edit composition)
    var trial = copy ready
    if trial.call_in_parts(words + [Word { kind, target }], parts) is some((part, _))
        and rng.chance(if part == 1 { 0.95 } else { 0.5 }) {
      continue
    }

    words.push(Word { kind, target })
    starts.push(composition.calling.size)
    composition.calling.extend("{kind.name}@{written}{invent_space(edit rng)}")
  }

  var band = copy ready
  (part, index) =
    band.call_in_parts(words, parts) else return name_verdict(band.expect_report(composition))

  expect_refusal(composition, starts[index], "In the calling, in part {part}, at ")
  if part == 1 { "refused" } else { "refused later" }
}

test "the library agrees with the slow ringer on parts, and every outcome comes up" {
  is_spliced = each(false, true)
  var outcomes = Set<Text>()
  for bells in 2..=8 {
    for round in 0..40 {
      outcomes.add(compare_parts(bells, 100 * bells + round, is_spliced))
    }
  }

  expect outcomes
    == Set.of(["passes", "repeats", "never comes round", "too soon", "refused", "refused later"])
}

test "the library agrees with the slow ringer on new parts" (
  bells: Bells,
  seed: Int,
  is_spliced: Bool,
) {
  _ = compare_parts(bells, seed, is_spliced)
}
