fn names(book: Rulebook, facts: [Fact]) -> List<Text> { facts.map(fact => Text(book.name(fact))) }

fn mistake_in(source: Str) -> Text {
  _ = parse(source) catch e { return "{e.line else 0}: {e.message}" }
  "none"
}

test "a rule with several effects becomes a rule for each" {
  book = parse("# Water\nSulfate and heat -> polio, scours.\npolio -> Scours")
  expect names(book, book.theory.facts()) == ["Sulfate", "heat", "polio", "scours"]
  expect book.theory.rules == [
    Rule { causes: [0, 1], effect: 2, line: 2 },
    Rule { causes: [0, 1], effect: 3, line: 2 },
    Rule { causes: [2], effect: 3, line: 3 },
  ]
}

test "what follows sometimes is read like any rule" {
  book = parse("Sometimes : lead and heat -> deaths, fits # rare\nlead -> fits")
  expect book.theory.rules == [
    Rule { causes: [0, 1], effect: 2, line: 1, is_sometimes: true },
    Rule { causes: [0, 1], effect: 3, line: 1, is_sometimes: true },
    Rule { causes: [0], effect: 3, line: 2 },
  ]
  expect book.glossary() == parse("lead and heat -> deaths, fits").glossary()
}

test "what follows sometimes is refused like any rule" {
  text = each("a", "a ->", "-> b", "a --> b", "a, b -> c", "a or b -> c", "a -> b -> c")
  expect mistake_in("a -> b\nsometimes: {text}") == mistake_in("a -> b\n{text}")
  expect mistake_in("a -> b\nsometimes: {each(text, "", "hidden: b", "sometimes: a -> b")}")
    .starts_with("2: ")
}

test "only what's marked may be assumed, wherever the mark is" {
  book = parse("May assume: A\na and b -> c, d\nmay assume: d")
  expect book.theory.facts().map(fact => book.theory.role(fact))
    == [:assumable, :circumstance, :effect, :assumable]
}

test "never together forbids all at once, and at most one of forbids any two" {
  book = parse("a -> b\nnever together: a, b, winter\nat most one of: b, a, winter")
  expect book.theory.exclusions == [
    Exclusion { facts: [0, 1, 2], most: 2, line: 2 },
    Exclusion { facts: [1, 0, 2], most: 1, line: 3 },
  ]
}

test "effects can be asked about unless they're hidden, and causes if they have a question" {
  book = parse("a -> b, c, d\ne -> d\nmay assume: a, e\nhidden: b\nask E: Look: is e -> there?")
  expect names(book, book.observable()) == ["e", "c", "d"]
  expect book.wording(4) == "Look: is e -> there?" and book.wording(3) is none
}

expect mistake_in("# nothing") == "0: there are no rules"
expect mistake_in("lead -> b\nmay assume: led") == "2: no rule mentions \"led\""
expect mistake_in("a -> b\n\n-> c") == "3: a name is missing"
expect mistake_in("a -> b -> c") == "1: a name can't contain \"->\": b -> c"
expect mistake_in("a -> b\nask b:") == "2: write the question after the colon"
expect mistake_in("a -> b\nhidden: b\nask b: B?") == "3: \"b\" is already hidden or has a question"

test "a line that's none of the kinds is refused" {
  line = each("a causes b", "assume: a", "might assume: a", "ask: a", "seen: b", "a -> b: c")
  expect mistake_in("a -> b\n{line}").starts_with("2: expected \"CAUSE -> EFFECT\"")
}

test "an exclusion needs two different names" {
  line = each("never together: a", "never together: a, A", "at most one of: a, b, a")
  expect mistake_in(line) == "1: list two or more names here, each of them once"
}

// With so few names, generated lines often share them and mark one twice.
type Word = Int where 0 <= it < 12
type Words = List<Word> where it.size > 0

type Line =
  | rule(causes: Words, effects: Words)
  | may_assume(Words)
  | hidden(Words)
  | never_together(Words)
  | at_most_one(Words)
  | comment

fn written(words: [Word], separator: Str = ", ") -> Text {
  words.map(word => "fact {word}").join(separator)
}

fn facts_for(words: [Word]) -> List<Fact> { words.map(word => Fact(word)) }

// The first line mentions every name in order, so that a word's number is its fact's.
fn expect_read_as_written(lines: [Line]) {
  all = List.filled_by(12, word => Word(word))
  var source = "", rules = List<Rule>(), exclusions = List<Exclusion>()
  var assumable = List<Word>(), hidden = List<Word>()
  for index, kind in [Line.rule(all, [0])] + lines {
    line = index + 1
    match kind {
      :rule(causes, effects) => {
        source.add("{written(causes, " and ")} -> {written(effects)}")
        rules += effects.map(effect => Rule { causes: facts_for(causes), effect, line })
      }
      :may_assume(words) => {
        source.add("may assume: {written(words)}")
        assumable += words
      }
      :hidden(words) => {
        source.add("hidden: {written(words)}")
        hidden += words
      }
      :never_together(words) | :at_most_one(words) => {
        group = Set.of(words + [0, 1]).keys()  // An exclusion needs two or more different names.
        is_all = kind is :never_together(_)
        source.add("{if is_all { "never together" } else { "at most one of" }}: {written(group)}")
        most = if is_all { group.size - 1 } else { 1 }
        exclusions.push(Exclusion { facts: facts_for(group), most, line })
      }
      :comment => source.add("# may assume: fact 0")
    }

    source.add("\n")
  }

  book = parse(source)
  expect names(book, book.theory.facts()) == all.map(word => written([word]))
  expect book.theory.rules == rules
  expect book.theory.exclusions == exclusions
  expect book.theory.is_assumable == all.map(word => assumable.has(word))
  expect book.observable() == facts_for(all).filter(fact => {
    rules.any(rule => rule.effect == fact) and not facts_for(assumable + hidden).has(fact)
  })
}

test "a rule file is read as it was written" (lines: List<Line>) { expect_read_as_written(lines) }

test "no name is dropped from a long list, and a line may be repeated" {
  many = List.filled_by(12, word => Word(word))
  line = each(
    Line.rule(many, many),
    :may_assume(many),
    :hidden(many),
    :never_together(many),
    :at_most_one(many),
  )

  expect_read_as_written(List.filled(each(1, 2, 5), line) + [:rule([0], many)])
}

test "the glossary sorts names whatever their case, and has no empty section" {
  expect parse("may assume: Lead, algae\nLead and algae -> scours").glossary()
    == "May be assumed:\n  algae\n  Lead\n\nEffects:\n  scours\n"
}

test "a long arrow isn't read as part of a cause" {
  expect mistake_in("lead -> blindness\nlead --> bellowing") == "2: write the arrow as \" -> \""
}

test "an arrow that's drawn any other way is refused" {
  tail = each("", "-", "--", "<", "<-", "=", "~", ">", "–", "—")
  head = each("", ">", ">>", "-", "=")
  space = each("", " ")
  expect (mistake_in("a{space}{tail}->{head}{space}b") == "none") == (tail == "" and head == "")
}

test "a name may have a piece of an arrow, if a space sets it apart" {
  book = parse("BVD- -> >40 C")
  expect names(book, book.theory.facts()) == ["BVD-", ">40 C"]
}

test "a name that trails off can be given back as it's printed" {
  book = parse("lead -> blindness, fits...")
  expect book.find(syntax.parse_name(book.name(2))) == 2
}

test "however a name ends, it's printed in a way that names the same fact" {
  ending = List.filled_by(4, _ => Text(each("", ".", " ", "\u{200b}", "s"))).join("")
  book = parse("lead -> fit{ending}")
  expect book.find(syntax.parse_name(book.name(1))) == 1
  expect book.name(1) == book.name(1).trim()
}

fn unlisted(line: Int, name: Str) -> Text {
  "{line}: \"{name}\" isn't listed as a circumstance, but no rule causes it and it can't be assumed"
}

test "the first circumstance that isn't listed is refused, at the line that first mentions it" {
  start = "circumstances: heat\nhidden: frost, laed\nmay assume: lead\nlead and heat -> blindness\n"
  expect mistake_in(start + "Laed -> bellowing\nfrost and laed -> fits") == unlisted(5, "Laed")
  expect mistake_in(start + "never together: lead, frost\nlaed and frost -> fits")
    == unlisted(5, "frost")
}

test "a circumstances line may be anywhere, repeated or empty, and changes nothing that's read" {
  rules = "lead and heat and frost -> blindness\nmay assume: lead"
  (first, last) = each(
    ("circumstances: Frost, heat.", ""),
    ("", "Circumstances: frost, heat, frost"),
    ("circumstances: frost", "circumstances: heat\ncircumstances: heat"),
    ("circumstances: # none yet", "circumstances: heat, frost\ncircumstances:"),
  )

  expect parse("{first}\n{rules}\n{last}") == parse("\n{rules}")
}

test "a listed name has to be a circumstance, even if what makes it something else comes later" {
  rules = "lead -> scours\nmay assume: lead"
  expect mistake_in("circumstances:\n{rules}") == "none"
  expect mistake_in("circumstances: lead\n{rules}")
    == "1: \"lead\" isn't a circumstance, since it may be assumed"
  expect mistake_in("circumstances:\ncircumstances: scours\n{rules}")
    == "2: \"scours\" isn't a circumstance, since a rule causes it"
  expect mistake_in("{rules}\ncircumstances: heat") == "3: no rule mentions \"heat\""
  expect mistake_in("{rules}\ncircumstances: ,") == "3: a name is missing"
}

test "a circumstance that's misspelled in its only rule is reported there" {
  expect mistake_in("circumstances: heat\nhaet -> panting") == unlisted(2, "haet")
}

test "rules with a circumstances line are accepted just if it has them all, and nothing else" {
  rules = "may assume: a\na and b -> c\nc and d -> e\nnever together: a, f"
  listed = ["a", "b", "c", "d", "e", "f", "g"].filter(_ => each(false, true)).join(", ")
  expect (mistake_in("{rules}\ncircumstances: {listed}") == "none") == (listed == "b, d, f")
}

// One line of each kind that has names in it.
const every_kind: List<Text> = [
  "lead and hot weather -> fits, sudden deaths",
  "sometimes: lead -> scours",
  "may assume: lead",
  "never together: lead, hard frost",
  "at most one of: hard frost, hot weather",
  "hidden: scours",
  "ask sudden deaths: Any dead?",
]

// Returns the line with these words put in after `at` of its own.
fn with_words(line: Str, at: Int, added: Str) -> Text {
  words = line.words().list()
  "{words[..at].join(" ")} {added} {words[at..].join(" ")}"
}

fn with_line(index: Int, line: Str) -> Text {
  var lines = copy every_kind
  lines[index] = line
  lines.join("\n")
}

test "wherever sometimes is written, it makes a sometimes rule, is in a question, or is refused" {
  index = each(0..every_kind.size)
  at = each(0..=every_kind[index].words().count())
  word = each("sometimes", "SOMETIMES", "Some\u{200b}times")
  (open, close) = each(("", ""), ("", ":"), ("", ","), ("(", ")"), ("[", "]"), ("only-", "?"))
  line = with_words(every_kind[index], at, "{open}{word}{close}")
  book = parse(with_line(index, line)) catch e {
    expect e.line == index + 1
    return
  }

  plain = parse(every_kind.join("\n"))
  expect names(book, book.theory.facts()) == names(plain, plain.theory.facts())
  expect book.theory.rules.any(rule => rule.line == 1 and rule.is_sometimes)
    or book.wording(3) is some(question) and question.contains(word)
}
