// Reads what the ranch reported, from a case file or the command line.
import ./evidence { Evidence }
import ./logic { Fact }
import ./rulebook { Rulebook }
import ./syntax { Mistake, Statement }

// The headings of a case file. Evidence says what each means.
pub type Status = seen | absent | known | unsure

// Each fact that was reported, in order.
pub type Case { statuses: Map<Fact, Status> = Map() }

pub fn Case.new() -> Case { Case {} }

pub fn Case.add_file(edit self, book: Rulebook, source: Str) {
  for statement in syntax.statements(source) {
    @add_statement(book, statement) catch e { fail Mistake { ..e, line: statement.line } }
  }
}

fn Case.add_statement(edit self, book: Rulebook, statement: Statement) {
  if statement.heading() is some((heading, names))
      and Status.from_name(heading.lower_ascii()) is some(status) {
    @add(book, status, names)
  } else {
    fail Mistake { message: "expected \"seen:\", \"absent:\", \"known:\" or \"unsure:\"" }
  }
}

// Adds a list of names such as "a, b". A blank one is fine, as on a form that's partly filled in.
pub fn Case.add(edit self, book: Rulebook, status: Status, names: Str) {
  if names.is_blank() { return }

  for name in syntax.parse_list(names) {
    fact = book.find(name)
    if @statuses.get(fact) is some(earlier) and earlier != status {
      fail Mistake { message: "\"{name.spelling}\" is both {earlier.name} and {status.name}" }
    }

    @statuses[fact] = status
  }
}

pub fn Case.evidence(self) -> Evidence {
  var evidence = Evidence {}
  for fact, status in @statuses {
    match status {
      :seen => evidence.seen.push(fact)
      :absent => evidence.absent.push(fact)
      :known => evidence.known.push(fact)
      :unsure => evidence.unsure.push(fact)
    }
  }

  evidence
}
