fn read_case(source: Str) -> Evidence {
  var case = Case.new()
  case.add_file(rulebook.parse("a and b -> c, d, e, f"), source)
  case.evidence()
}

expect read_case("# Lone Pine\nSeen: D, c\nabsent: e\nknown: b\nunsure: a\nseen: c")
  == Evidence { seen: [3, 2], absent: [4], known: [1], unsure: [0] }

test "what isn't mentioned is in no list" {
  expect read_case("seen: c\nabsent:") == Evidence { seen: [2] }
}

test "a sign that the rules don't know is refused, and not dropped" {
  expect read_case("seen: c\nabsent: g") fails Mistake {
    message: "no rule mentions \"g\"",
    line: 2,
  }
}

expect read_case("seen: c\nabsent: C") fails Mistake {
  message: "\"C\" is both seen and absent",
  line: 2,
}

expect read_case(each("c", "saw: c", "a -> c", "seen: c,")) fails Mistake { line: 1, .. }
