// Reads the veterinarian's rules, and keeps the names and wording that go with the logic.
import ./logic { Exclusion, Fact, Role, Rule, Theory }
import ./syntax { Mistake, Name, Statement }

// How a fact is to be asked about.
type Asking = unmarked | hidden | worded(Text)

type Entry { spelling: Text, first_line: Int, asking: Asking = :unmarked }

pub type Rulebook {
  pub readonly theory: Theory = Theory.new(),
  entries: List<Entry> = [],  // For each fact.
  facts_by_key: Map<Text, Fact> = Map(),
}

type Mark = assumable | asking(Asking)

// One line of a rule file.
type Declaration =
  | rule(causes: List<Name>, effects: List<Name>, is_sometimes: Bool)
  | exclusion(names: List<Name>, most: Size)
  | marks(names: List<Name>, mark: Mark)
  | circumstances(names: List<Name>)

// A "circumstances:" line.
data Listing { names: List<Name>, line: Int }

pub fn parse(source: Str) -> Rulebook {
  var book = Rulebook {}, marks = List<(Name, Mark, Int)>(), listings = List<Listing>()
  for statement in syntax.statements(source) {
    line = statement.line
    match parse_declaration(statement) catch e { fail Mistake { ..e, line } } {
      :rule(causes, effects, is_sometimes) => book.add_rules(causes, effects, line, is_sometimes)
      :exclusion(names, most) => book.add_exclusion(names, most, line)
      :marks(names, mark) => for name in names { marks.push((name, mark, line)) }
      :circumstances(names) => listings.push(Listing { names, line })
    }
  }

  // Marks come last, so that they can go anywhere in the file and still be checked for spelling.
  for (name, mark, line) in marks {
    book.mark(name, mark) catch e { fail Mistake { ..e, line } }
  }

  if book.theory.rules.is_empty() { fail Mistake { message: "there are no rules" } }
  if not listings.is_empty() { book.check_circumstances(listings) }

  book
}

fn parse_declaration(statement: Statement) -> Declaration {
  some((heading, rest)) =
    statement.heading() else return parse_rule(statement.text, is_sometimes: false)
  match heading.lower_ascii()[..] {
    "sometimes" => parse_rule(rest, is_sometimes: true)
    "may assume" => :marks(syntax.parse_list(rest), :assumable)
    "hidden" => :marks(syntax.parse_list(rest), :asking(:hidden))
    "circumstances" => :circumstances(if rest.is_empty() { [] } else { syntax.parse_list(rest) })
    "at most one of" => :exclusion(parse_group(rest), 1)
    "never together" => {
      names = parse_group(rest)
      :exclusion(names, names.size - 1)
    }
    else => parse_question(heading, rest)
  }
}

fn parse_rule(text: Str, is_sometimes: Bool) -> Declaration {
  (causes, some(effects)) = text.cut_text("->") else fail not_understood()

  // The rest of an arrow such as "-->" would quietly become part of a name.
  if is_part_of_arrow(causes.char_list().last()) or is_part_of_arrow(effects.char_list().first()) {
    fail Mistake { message: "write the arrow as \" -> \"" }
  }

  :rule(syntax.parse_conjunction(causes), syntax.parse_list(effects), is_sometimes)
}

fn is_part_of_arrow(neighbor: Char?) -> Bool {
  neighbor is some('-' | '–' | '—' | '=' | '~' | '<' | '>')
}

fn parse_group(text: Str) -> List<Name> {
  names = syntax.parse_list(text)
  if names.size < 2 or Set.of(names.map(name => name.key)).size < names.size {
    fail Mistake { message: "list two or more names here, each of them once" }
  }

  names
}

fn parse_question(heading: Str, question: Str) -> Declaration {
  (keyword, some(name)) = heading.cut(' ') else fail not_understood()
  if not keyword.equals_no_case_ascii("ask") { fail not_understood() }
  if question.is_empty() {
    fail Mistake { message: "write the question after the colon" }
  }

  :marks([syntax.parse_name(name)], :asking(:worded(question)))
}

fn not_understood() -> Mistake {
  Mistake {
    message: "expected \"CAUSE -> EFFECT\", \"sometimes: CAUSE -> EFFECT\", \"may assume:\", "
      + "\"never together:\", \"at most one of:\", \"circumstances:\", \"hidden:\" or \"ask NAME:\"",
  }
}

fn Rulebook.find_or_add(edit self, name: Name, line: Int) -> Fact {
  if @facts_by_key.get(name.key) is some(fact) { return fact }

  fact = @theory.add_fact()
  @entries.push(Entry { spelling: syntax.without_final_periods(name.spelling), first_line: line })
  @facts_by_key[name.key] = fact
  fact
}

fn Rulebook.add_rules(
  edit self,
  cause_names: [Name],
  effect_names: [Name],
  line: Int,
  is_sometimes: Bool,
) {
  causes = cause_names.map(name => @find_or_add(name, line))
  for name in effect_names {
    effect = @find_or_add(name, line)
    @theory.add_rule(Rule { causes, effect, line, is_sometimes })
  }
}

fn Rulebook.add_exclusion(edit self, names: [Name], most: Size, line: Int) {
  facts = names.map(name => @find_or_add(name, line))
  @theory.add_exclusion(Exclusion { facts, most, line })
}

fn Rulebook.mark(edit self, name: Name, mark: Mark) {
  fact = @find(name)
  match mark {
    :assumable => @theory.allow_assuming(fact)
    :asking(asking) => {
      edit entry = @entries[fact]
      if entry.asking != :unmarked and entry.asking != asking {
        fail Mistake { message: "\"{name.spelling}\" is already hidden or has a question" }
      }

      entry.asking = asking
    }
  }
}

// Refuses the rules unless the lines name every circumstance, and nothing else.
fn Rulebook.check_circumstances(self, listings: [Listing]) {
  claim succeeds
    == ((every key, fact in @facts_by_key {
      if @theory.is_circumstance(fact) {
        any listing in listings {
          any name in listing.names { name.key == key }
        }
      }
    })
      and every listing in listings {
        every name in listing.names {
          @facts_by_key.get(name.key) is some(fact) and @theory.is_circumstance(fact)
        }
      })

  listed = Set.of(listings.flat_map(listing => listing.names).map(name => name.key))
  for key, fact in @facts_by_key {
    if @theory.role(fact) is :circumstance and not listed.has(key) {
      fail Mistake {
        message: "\"{@name(fact)}\" isn't listed as a circumstance, but no rule causes it and it "
          + "can't be assumed",
        line: @entries[fact].first_line,
      }
    }
  }

  for listing in listings {
    for name in listing.names {
      @check_circumstance(name) catch e { fail Mistake { ..e, line: listing.line } }
    }
  }
}

fn Rulebook.check_circumstance(self, name: Name) {
  reason = match @theory.role(@find(name)) {
    :circumstance => return
    :assumable => "it may be assumed"
    :effect => "a rule causes it"
  }

  fail Mistake { message: "\"{name.spelling}\" isn't a circumstance, since {reason}" }
}

pub fn Rulebook.find(self, name: Name) -> Fact {
  @facts_by_key.get(name.key) else fail Mistake { message: "no rule mentions \"{name.spelling}\"" }
}

pub fn Rulebook.name(self, fact: Fact) -> Str { @entries[fact].spelling }

pub fn Rulebook.wording(self, fact: Fact) -> Str? {
  if @entries[fact].asking is :worded(question) { question } else { none }
}

pub fn Rulebook.is_hidden(self, fact: Fact) -> Bool { @entries[fact].asking is :hidden }

pub spec fn Rulebook.hides(self, fact: Fact) -> Bool {
  fact < @entries.size and @entries[fact].asking is :hidden
}

// Returns what the ranch can be asked about, starting with the facts that have a question.
pub fn Rulebook.observable(self) -> List<Fact> {
  claim every fact: Fact { result.has(fact) == @can_ask_about(fact) }

  worded = @theory.facts().filter(fact => @entries[fact].asking is :worded(_))
  signs = @theory.facts().filter(fact => {
    @entries[fact].asking is :unmarked and @theory.role(fact) is :effect
  })

  worded + signs
}

// It has an `ask` line, or else a rule causes it and it's neither hidden nor assumable.
spec fn Rulebook.can_ask_about(self, fact: Fact) -> Bool {
  fact < @theory.fact_count() and fact < @entries.size and match @entries[fact].asking {
    :worded(_) => true
    :hidden => false
    :unmarked => not @theory.is_assumable[fact]
      and any rule in @theory.rules { rule.effect == fact }
  }
}

// Lists every name by its role. They're sorted, so that a misspelling tends to stand by its twin.
pub fn Rulebook.glossary(self) -> Text {
  var sections = List<Text>()
  for role in Role.all {
    names = @theory.facts().filter(fact => @theory.role(fact) == role).map(fact => @name(fact))
    if names.is_empty() { continue }
    sorted = names.sorted_by(name => syntax.matching_key(name))
    sections.push("{heading_for(role)}:\n  {sorted.join("\n  ")}\n")
  }

  sections.join("\n")
}

table heading_for(role: Role) -> Str {
  :assumable    => "May be assumed"
  :effect       => "Effects"
  :circumstance => "Circumstances, which only count if they're known"
}
