// The herdwhy command. Only this module reads files or prints.
import cli
import io
import system
import ./case { Case, Status, facts_under, is_in_file, is_named }
import ./evidence { Evidence }
import ./logic { Fact }
import ./report
import ./rulebook { Rulebook }
import ./search
import ./syntax { Mistake }

// Runs your cause-and-effect rules backward, to explain a herd's troubles.
type Command =
  | explain(Explain)        // list the explanations for a case, and what to ask next
  | names(rules: cli.File)  // check the rules, and list the names that they use

data Explain {
  rules: cli.File,
  case: cli.FileOrDash?,
  seen: List<Text>,         // signs to explain, with commas between them
  absent: List<Text>,       // what's confirmed absent
  known: List<Text>,        // what's true and needs no explanation
  unsure: List<Text>,       // what the ranch can't tell you, so isn't worth asking
  limit: Size = 3,          // the most assumptions in one explanation
  show: report.MostShown?,  // print only the first N explanations
}

Command is cli.Cli

Explain is cli.Cli {
  rules as "RULES",
  case as "CASE",
  seen as "--seen NAMES",
  absent as "--absent NAMES",
  known as "--known NAMES",
  unsure as "--unsure NAMES"
}

table Outcome | exit_code: u8 {
  done        | 0
  unexplained | 1
  bad_input   | 2
  output_lost | 3
}

type BadInput { message: Text }

// `source` is the file or the option that the mistake is in.
fn bad_input(source: Str, mistake: Mistake) -> BadInput {
  place = if mistake.line is some(line) { "{source}:{line}" } else { "{source}" }
  BadInput { message: "{place}: {mistake.message}" }
}

// Reads standard input if there's no path.
fn read_text(path: Path?, source: Str) -> Text {
  bytes = io.reader_or_stdin(path).read_all() catch e { fail BadInput { message: e.unquoted() } }
  bytes.into_text() else fail BadInput { message: "{source}: save this file as UTF-8 text" }
}

fn read_rules(file: cli.File) -> Rulebook {
  text = read_text(file.path(), file.text())
  rulebook.parse(text) catch e { fail bad_input(file.text(), e) }
}

fn read_evidence(book: Rulebook, options: Explain) -> Evidence {
  // Under each heading is all that the file and the options put there, and nothing else.
  claim if succeeds {
    every status: Status, fact: Fact {
      facts_under(result, status).has(fact)
        == (options.gives(book, status, fact)
          or any read_text(_, _) returned text { is_in_file(book, text, status, fact) })
    }
  }

  var case = Case.new()
  if options.case is some(file) {
    text = read_text(file.path(), file.text())
    case.add_file(book, text) catch e { fail bad_input(file.text(), e) }
  }

  add_option(edit case, book, :seen, options.seen)
  add_option(edit case, book, :absent, options.absent)
  add_option(edit case, book, :known, options.known)
  add_option(edit case, book, :unsure, options.unsure)

  evidence = case.evidence()
  if evidence.seen.is_empty() {
    fail BadInput {
      message: "nothing to explain: give a case file with a \"seen:\" line, or use --seen",
    }
  }

  evidence
}

// An option may be repeated, so there's a list of names for each time that it was given.
fn add_option(edit case: Case, book: Rulebook, option: Status, lists: [Text]) {
  claim if succeeds {
    every status: Status, fact: Fact {
      case.has(status, fact)
        == ((old case).has(status, fact) or (status == option and is_in_lists(book, lists, fact)))
    }
  }

  for names in lists {
    case.add(book, option, names) catch e { fail bad_input("--{option.name}", e) }
  }
}

spec fn is_in_lists(book: Rulebook, lists: [Text], fact: Fact) -> Bool {
  any names in lists { is_named(book, names, fact) }
}

spec fn Explain.gives(self, book: Rulebook, status: Status, fact: Fact) -> Bool {
  lists = match status {
    :seen => @seen
    :absent => @absent
    :known => @known
    :unsure => @unsure
  }

  is_in_lists(book, lists, fact)
}

fn run(command: Command) -> (Text, Outcome) {
  // The report is on the rules and case that were read, and on all that the search found.
  claim if succeeds and command is :explain(options) {
    any read_rules(_) returned book {
      any read_evidence(used_book, used_options) returned evidence {
        identical(used_book, book)
          and identical(used_options, options)
          and is_answer(result.0, result.1, book, evidence, options)
      }
    }
  }

  match command {
    :explain(options) => {
      book = read_rules(options.rules)
      evidence = read_evidence(book, options)
      findings = search.explain(book.theory, evidence, options.limit)
      text = report.write(book, evidence, findings, options.limit, options.show)
      (text, if findings.explanations.is_empty() { :unexplained } else { :done })
    }
    :names(rules) => (read_rules(rules).glossary(), :done)
  }
}

spec fn is_answer(
  text: Str,
  outcome: Outcome,
  book: Rulebook,
  evidence: Evidence,
  options: Explain,
) -> Bool {
  findings = search.explain(book.theory, evidence, options.limit)
  text == report.write(book, evidence, findings, options.limit, options.show)
    and outcome == if findings.explanations.is_empty() { :unexplained } else { :done }
}

fn stop(outcome: Outcome, message: Str) -> u8 {
  io.report(outcome.exit_code, "herdwhy: {system.unquoted_line(message)}")
}

fn main() -> u8 {
  // A command that's understood is run as it was given, unless its input is refused.
  claim after cli.read<Command>(_, _, _, _, _) returned asked {
    result == Outcome.bad_input.exit_code or any run(given) returned _ { identical(given, asked) }
  }

  // The whole answer is printed, or else the exit code says that it wasn't.
  claim every run(_) returned answer {
    result == Outcome.output_lost.exit_code
      or (io.printed() == answer.0.bytes and result == answer.1.exit_code)
  }

  command = cli.read<Command>("herdwhy") catch e { return cli.report(e) }
  (text, outcome) = run(command) catch e { return stop(:bad_input, e.message) }
  io.with_stdout(add => add(text)) catch e {
    return stop(:output_lost, "the output is incomplete: {e.text()}")
  }

  outcome.exit_code
}
