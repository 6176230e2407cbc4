const plain_bob = "x16x16x16,12"
const bob = Call { name: "bob", notation: "14" }

const usual_calls: List<Call> = [
  bob,
  Call { name: "half", notation: "56", starts_at: 6 },
  Call { name: "long", notation: "14.36", starts_at: 12 },
  Call { name: "early", notation: "12", starts_at: 1 },
  Call { name: "double", notation: "36.14" },
]

// Lists the change at which each call begins, or else says why the composition is refused.
fn outcome(composition: Composition) -> Text {
  schedule = composition.schedule() catch e { return "{e.input} {e.at else -1}: {e.explanation}" }

  schedule.calls.map(call => "{call.name}={call.start}").join(" ")
}

fn place(calling: Str) -> Text {
  outcome(Composition { bells: 6, method: plain_bob, calls: usual_calls, calling })
}

test place {
  ""                     => ""
  " bob@1\n\tbob@03 "    => "bob=11 bob=35"
  "half@2 bob@2 early@3" => "half=17 bob=23 early=24"
  "double@1 long@2"      => "double=10 long=23"
  "bob@1000000000000"    => "bob=11999999999999"
}

test "a word that makes no sense is refused, with its place in the calling" {
  (word, reason) = each(
    ("bob", "write a call's name, an @, and where it falls"),
    ("Bob@3", `there's no call named "Bob"`),
    ("bob@", "a lead's number has to follow the @"),
    ("bob@-3", "a lead's number has to follow the @"),
    ("bob@0", "leads count from 1"),
    ("bob@9223372036854775807", "that lead is too far off to count"),
    ("bob@99999999999999999999", "that lead is too far off to count"),
    ("bob@1", "it would begin before the previous call is over"),
    ("bob@2", "it would begin before the previous call is over"),
    ("early@3", "it would begin before the previous call is over"),
  )

  expect place("long@2 {word}") == "calling 7: In the calling, at \"{word}\": {reason}."
}

test "the number of bells has to be one that notation can be written for" {
  bells = each(Int.min_value(), 0, 1, 34)
  expect outcome(Composition { bells, method: "x" })
    == "bells -1: Place notation is for 2 to 33 bells, and not {bells}."
}

expect outcome(Composition { bells: 6, method: "x18x18" })
  == "method 2: In the method, at character 3: there's no place 8 on 6 bells."

test "a call that makes no sense is refused, even if it isn't used" {
  define = each(
    (
      Call { name: "s", notation: "1238" },
      `3: In the call "s", at character 4: there's no place 8 on 6 bells.`,
    ),
    (bob, `-1: In the call "bob": that name is used twice.`),
    (Call { ..bob, name: "" }, `-1: In the call "": a name has to be one word, with no @.`),
    (Call { ..bob, name: "a b" }, `-1: In the call "a b": a name has to be one word, with no @.`),
    (Call { ..bob, name: "a@" }, `-1: In the call "a@": a name has to be one word, with no @.`),
    (
      Call { ..bob, name: "s", starts_at: 0 },
      `-1: In the call "s": it starts at change 0, but a lead has changes 1 to 12.`,
    ),
    (
      Call { ..bob, name: "s", starts_at: 13 },
      `-1: In the call "s": it starts at change 13, but a lead has changes 1 to 12.`,
    ),
    (
      Call { name: "s", notation: "x1x1x1x,2" },
      `-1: In the call "s": it has 14 changes, but a lead only has 12.`,
    ),
  )

  expect outcome(Composition { bells: 6, method: plain_bob, calls: [bob, define.0] })
    == "call(1) {define.1}"
}
