fn names(book: Rulebook, facts: [Fact]) -> List<Text> { facts.map(fact => Text(book.name(fact))) }

fn mistake_in(source: Str) -> Text {
  _ = parse(source) catch e { return "{e.line else 0}: {e.message}" }
  "none"
}

test "a rule with several effects becomes a rule for each" {
  book = parse("# Water\nSulfate and heat -> polio, scours.\npolio -> Scours")
  expect names(book, book.theory.facts()) == ["Sulfate", "heat", "polio", "scours"]
  expect book.theory.rules == [
    Rule { causes: [0, 1], effect: 2, line: 2 },
    Rule { causes: [0, 1], effect: 3, line: 2 },
    Rule { causes: [2], effect: 3, line: 3 },
  ]
}

test "only what's marked may be assumed, wherever the mark is" {
  book = parse("May assume: A\na and b -> c, d\nmay assume: d")
  expect book.theory.facts().map(fact => book.theory.role(fact))
    == [:assumable, :circumstance, :effect, :assumable]
}

test "never together forbids all at once, and at most one of forbids any two" {
  book = parse("a -> b\nnever together: a, b, winter\nat most one of: b, a, winter")
  expect book.theory.exclusions == [
    Exclusion { facts: [0, 1, 2], most: 2, line: 2 },
    Exclusion { facts: [1, 0, 2], most: 1, line: 3 },
  ]
}

test "effects can be asked about unless they're hidden, and causes if they have a question" {
  book = parse("a -> b, c, d\ne -> d\nmay assume: a, e\nhidden: b\nask E: Look: is e -> there?")
  expect names(book, book.observable()) == ["e", "c", "d"]
  expect book.wording(4) == "Look: is e -> there?" and book.wording(3) is none
}

expect mistake_in("# nothing") == "0: there are no rules"
expect mistake_in("lead -> b\nmay assume: led") == "2: no rule mentions \"led\""
expect mistake_in("a -> b\n\n-> c") == "3: a name is missing"
expect mistake_in("a -> b -> c") == "1: a name can't contain \"->\": b -> c"
expect mistake_in("a -> b\nask b:") == "2: write the question after the colon"
expect mistake_in("a -> b\nhidden: b\nask b: B?") == "3: \"b\" is already hidden or has a question"

test "a line that's none of the kinds is refused" {
  line = each("a causes b", "assume: a", "might assume: a", "ask: a", "seen: b", "a -> b: c")
  expect mistake_in("a -> b\n{line}").starts_with("2: expected \"CAUSE -> EFFECT\"")
}

test "an exclusion needs two different names" {
  line = each("never together: a", "never together: a, A", "at most one of: a, b, a")
  expect mistake_in(line) == "1: list two or more names here, each of them once"
}
