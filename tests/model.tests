// Compares the library with the slow ringer, on small compositions.

import ../bellproof { prove_composition }
import ../composition { Call, Composition, Method, Position, Refusal }
import ./ringer { Band, Kind, Named }

// Few bells and short leads, so that every verdict comes up often.
type Bells = Int where 3 <= it <= 6
type Picks = List<u8> where 1 <= it.size <= 5
type ShortPicks = List<u8> where 1 <= it.size <= 2
type Wait = Int where 0 <= it <= 3
type Word = after_leads(Wait) | at_place(u8)
type Words = List<Word> where it.size <= 6

// Turns each number into one of the changes on that many bells, with all of its places written.
fn changes_for(picks: [u8], bells: Bells) -> List<Text> {
  choices: List<Text> = match bells {
    3 => ["1", "3"]
    4 => ["x", "14", "12", "34"]
    5 => ["1", "3", "5", "123", "125", "145", "345"]
    else => ["x", "16", "12", "14", "36", "34", "56", "1234", "1256", "1236", "1456", "3456"]
  }

  picks.map(pick => choices[Int(pick) % choices.size])
}

test "the library agrees with a slow ringer" (
  bells: Bells,
  method_picks: Picks,
  call_picks: ShortPicks,
  offset_pick: u8,
  words: Words,
) {
  lead = changes_for(method_picks, bells)
  starts_at = Int(offset_pick) % lead.size + 1
  compare(
    Composition { bells, method: lead.join(".").bytes },
    Band(bells, [Named { name: "", lead }], [0]),
    Kind { name: "c", changes: changes_for(call_picks, bells), starts_at },
    words,
  )
}

type Methods = List<Picks> where 1 <= it.size <= 3

test "the library agrees with a slow ringer on spliced" (
  bells: Bells,
  method_picks: Methods,
  order_picks: Picks,
  call_picks: ShortPicks,
  offset_pick: u8?,
  words: Words,
) {
  methods = List.filled_by(method_picks.size, index => {
    Named { name: "M{index}", lead: changes_for(method_picks[index], bells) }
  })

  order = order_picks.map(pick => Size(Int(pick) % methods.size))
  composition = Composition {
    bells,
    methods: methods.map(method => {
      Method { name: method.name.bytes, notation: method.lead.join(".").bytes }
    }),
    order: order.map(index => methods[index].name).join(" ").bytes,
  }

  // The call fits the order's longest lead, and perhaps no other.
  longest = order.map(index => methods[index].lead.size).max() else panic("the order has a lead")
  starts_at = offset_pick.map(pick => Int(pick) % longest + 1)
  changes =
    changes_for(if starts_at is none { call_picks.first_items(longest) } else { call_picks }, bells)
  compare(composition, Band(bells, methods, order), Kind { name: "c", changes, starts_at }, words)
}

// Adds the call and the calling to a composition that only has its methods, and has both ring it.
fn compare(uncalled: Composition, take band: Band, kind: Kind, words: [Word]) {
  bells = uncalled.bells
  positions =
    List.filled_by(bells, at => Position { name: "P{at + 1}".bytes, bell: bells, place: at + 1 })

  var calling = "", is_refused = false
  for word in words {
    match word {
      :after_leads(wait) => calling.add(" {band.call_after(kind, wait)}")
      :at_place(pick) => {
        position = positions[Int(pick) % bells]
        calling.add(" c@{position.name.utf8_lossy()}")
        if not band.call_at(kind, position) { is_refused = true }
      }
    }
  }

  calls: List<Call> = [
    Call { name: "c", notation: kind.changes.join(".").bytes, starts_at: kind.starts_at },
  ]
  composition = Composition { ..uncalled, calls, positions, calling: calling.bytes }

  if is_refused {
    expect prove_composition(composition) fails Refusal { input: :calling, .. }
  } else {
    _ = band.expect_report(composition)
  }
}
