// Checks that a touch with few rows costs no more than it takes to read its composition.

import tasks { Limits }

import ../bellproof { prove_composition }
import ../composition { Call, Composition, Method, Position }

// This stops if it goes over the limits. A test measures CPU time in steps, so a slow machine is
// fine.
fn count_rows(composition: Composition, limits: Limits) -> Int {
  tasks.isolated(limits: limits, () => prove_composition(composition).rows.size)
}

test "a long call that's made many times fits in a few megabytes" {
  composition = Composition {
    bells: 32,
    method: "x1".repeat(1000).bytes,
    calls: [Call { name: "b", notation: "xx".repeat(1000).bytes }],
    calling: List.filled_by(250, index => "b@{index + 1}").join(" ").bytes,
  }

  expect count_rows(composition, Limits { memory: 8 << 20 }) == 3
}

test "many positions in a long lead are found quickly" {
  composition = Composition {
    bells: 8,
    method: "{"xx".repeat(8000)}x18".bytes,
    calls: [Call { name: "b", notation: "18" }],
    positions: [Position { name: "H", bell: 8, place: 8 }],
    calling: "b@H ".repeat(2000).bytes,
  }

  expect count_rows(composition, Limits { cpu: :total(3s) }) == 3
}

test "a position is found at once, however far off the lead before it is" {
  // On 32 bells, plain hunt is back in rounds every 32 leads, and this call changes nothing.
  gap = each(64, 32_000, 32_000_000_000_000)
  composition = Composition {
    bells: 32,
    method: "x1",
    calls: [Call { name: "b", notation: "1" }],
    positions: [Position { name: "H", bell: 32, place: 32 }],
    calling: List.filled_by(500, index => "b@{index * gap + 1} b@H").join(" ").bytes,
  }

  report =
    tasks.isolated(limits: Limits { cpu: :total(200ms) }, () => prove_composition(composition))
  for index in 0..500 {
    expect report.calls[2 * index + 1].spot.lead == index * gap + 32
  }
}

// Each input is either tiny or large, in every combination. It always comes round at row 2, and
// each lead is a step of plain hunt, so that every position comes up.
fn each_composition() -> Composition {
  large = 2000
  var composition = Composition {
    bells: 32,
    method: "{"xx".repeat(each(1, large))}x1".bytes,
    calls: [Call { name: "b", notation: "xx".repeat(each(1, large)).bytes, starts_at: 1 }],
  }

  for index in 0..each(1, large) {
    composition.calls.push(Call { name: "spare{index}".bytes, notation: "14" })
    composition.positions.push(Position { name: "P{index}".bytes, bell: 32, place: 32 })
  }

  is_by_position = each(false, true)
  for index in 0..each(1, large) {
    composition.calling.extend(if is_by_position { "b@P0 " } else { "b@{index * large + 1} " })
  }

  composition
}

fn text_size(composition: Composition) -> Int {
  composition.method.size
    + composition.methods.sum(method => method.name.size + method.notation.size)
    + composition.order.size
    + composition.calls.sum(call => call.name.size + call.notation.size)
    + composition.positions.sum(position => position.name.size)
    + composition.calling.size
}

test "time and memory keep in step with the text, whichever inputs are large" {
  composition = each_composition()
  size = 1000 + text_size(composition)
  limits = Limits { cpu: :total(20us * size), memory: 1000 * size }
  expect count_rows(composition, limits) == 3
}

// Each input is either tiny or large, in every combination. A call takes the band out of rounds,
// and it then crosses forever, which only shows once all of the order has been looked at.
fn each_spliced() -> Composition {
  large = 2000
  name = "M".repeat(each(1, large))
  var composition = Composition {
    bells: 32,
    methods: [
      Method { name: "A", notation: "x".repeat(each(1, large)).bytes },
      Method { name: name.bytes + "2", notation: "x".repeat(each(1, large + 1)).bytes },
    ],
    order: "{name}2 {"A ".repeat(each(1, large))}".bytes,
    calls: [Call { name: "b", notation: "1", starts_at: 1 }],
    calling: "b@1",
  }

  for index in 0..each(1, large) {
    composition.methods.push(Method { name: "spare{index}".bytes, notation: "14" })
    composition.calls.push(Call { name: "spare{index}".bytes, notation: "14" })
  }

  composition
}

test "time and memory keep in step with the text of spliced, however long its leads and its order" {
  composition = each_spliced()
  size = 1000 + text_size(composition)
  limits = Limits { cpu: :total(20us * size), memory: 1000 * size }
  report = tasks.isolated(limits: limits, () => prove_composition(composition))
  expect report.verdict is :never_comes_round(_) and report.rows.size == 4
}

test "a position in spliced is found at once, however far off the lead before it is" {
  // Each lead is one step of plain hunt on 32 bells, and this call changes nothing.
  gap = each(64, 32_000, 32_000_000_000)
  composition = Composition {
    bells: 32,
    methods: [
      Method { name: "A", notation: "x1" },
      Method { name: "B", notation: "{"xx".repeat(500)}x1".bytes },
    ],
    order: "A B B ".repeat(500).bytes,
    calls: [Call { name: "b", notation: "1" }],
    positions: [Position { name: "H", bell: 32, place: 32 }],
    calling: List.filled_by(500, index => "b@{index * gap + 1} b@H").join(" ").bytes,
  }

  report =
    tasks.isolated(limits: Limits { cpu: :total(200ms) }, () => prove_composition(composition))
  for index in 0..500 {
    expect report.calls[2 * index + 1].spot.lead == index * gap + 32
  }
}

test "time and memory keep in step with the calling as it would be written out" {
  // Each lead is one step of plain hunt on 32 bells, and this call changes nothing.
  composition = Composition {
    bells: 32,
    methods: [Method { name: "A", notation: "{"xx".repeat(2000)}x1".bytes }],
    order: "A ".repeat(each(1, 3200)).bytes,
    calls: [Call { name: "b", notation: "1" }],
    positions: [Position { name: "H", bell: 32, place: 32 }],
    calling: "b@1 b@H",
    parts: 1000,
  }

  size = text_size(composition) + 1000 * composition.calling.size
  expect count_rows(composition, Limits { cpu: :total(20us * size), memory: 1000 * size }) == 3
}
