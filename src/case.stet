// Reads what the ranch reported, from a case file or the command line.
import ./evidence { Evidence }
import ./logic { Fact }
import ./rulebook { Rulebook }
import ./syntax { Mistake, Name, Statement }

// The headings of a case file. Evidence says what each means.
pub type Status = seen | absent | known | unsure

// Each fact that was reported, in order.
pub type Case { statuses: Map<Fact, Status> = Map() }

pub fn Case.new() -> Case { Case {} }

pub fn Case.add_file(edit self, book: Rulebook, source: Str) {
  claim if succeeds {
    every status: Status, fact: Fact {
      @has(status, fact) == ((old self).has(status, fact) or is_in_file(book, source, status, fact))
    }
  }

  statements = syntax.statements(source)
  for at, statement in statements {
    invariant every status: Status, fact: Fact {
      @has(status, fact)
        == ((old self).has(status, fact)
          or any done in statements[..at] { is_on_line(book, done, status, fact) })
    }

    @add_statement(book, statement) catch e { fail Mistake { ..e, line: statement.line } }
  }
}

fn Case.add_statement(edit self, book: Rulebook, statement: Statement) {
  if statement.heading() is some((heading, names))
      and Status.from_name(heading.lower_ascii()) is some(status) {
    @add(book, status, names)
  } else {
    fail Mistake { message: "expected \"seen:\", \"absent:\", \"known:\" or \"unsure:\"" }
  }
}

// Adds a list of names such as "a, b". A blank one is fine, as on a form that's partly filled in.
pub fn Case.add(edit self, book: Rulebook, status: Status, names: Str) {
  claim if succeeds {
    every heading: Status, fact: Fact {
      @has(heading, fact)
        == ((old self).has(heading, fact) or (heading == status and is_named(book, names, fact)))
    }
  }

  if names.is_blank() { return }

  list = syntax.parse_list(names)
  for at, name in list {
    invariant every heading: Status, fact: Fact {
      @has(heading, fact)
        == ((old self).has(heading, fact)
          or (heading == status and is_among(book, list[..at], fact)))
    }

    fact = book.find(name)
    if @statuses.get(fact) is some(earlier) and earlier != status {
      fail Mistake { message: "\"{name.spelling}\" is both {earlier.name} and {status.name}" }
    }

    @statuses[fact] = status
  }
}

pub fn Case.evidence(self) -> Evidence {
  claim every status: Status, fact: Fact {
    facts_under(result, status).has(fact) == @has(status, fact)
  }

  var evidence = Evidence {}
  for fact, status in @statuses {
    // The facts that are done are each under their own heading.
    invariant every heading: Status, other: Fact {
      facts_under(evidence, heading).has(other) == (@has(heading, other) and not _rest.has(other))
    }

    match status {
      :seen => evidence.seen.push(fact)
      :absent => evidence.absent.push(fact)
      :known => evidence.known.push(fact)
      :unsure => evidence.unsure.push(fact)
    }
  }

  evidence
}

// The rest says, for the claims, what a case has and what the user wrote.

pub spec fn Case.has(self, status: Status, fact: Fact) -> Bool { @statuses.get(fact) == status }

pub spec fn facts_under(evidence: Evidence, status: Status) -> [Fact] {
  match status {
    :seen => evidence.seen
    :absent => evidence.absent
    :known => evidence.known
    :unsure => evidence.unsure
  }
}

spec fn is_among(book: Rulebook, names: [Name], fact: Fact) -> Bool {
  any name in names { book.find(name) returns found and found == fact }
}

pub spec fn is_named(book: Rulebook, names: Str, fact: Fact) -> Bool {
  not names.is_blank() and syntax.parse_list(names) returns list and is_among(book, list, fact)
}

spec fn is_on_line(book: Rulebook, statement: Statement, status: Status, fact: Fact) -> Bool {
  statement.heading() is some((heading, names))
    and Status.from_name(heading.lower_ascii()) == status
    and is_named(book, names, fact)
}

pub spec fn is_in_file(book: Rulebook, source: Str, status: Status, fact: Fact) -> Bool {
  syntax.statements(source) returns statements
    and any statement in statements { is_on_line(book, statement, status, fact) }
}
