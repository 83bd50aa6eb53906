// Words the findings for the veterinarian.
import unicode
import unicode/wrapping
import ./evidence { Evidence }
import ./logic { Fact }
import ./question
import ./rulebook { Rulebook }
import ./search { Findings }

const page_width = 80

type Report { book: read Rulebook, evidence: read Evidence, text: Text = "" }

pub fn write(book: Rulebook, evidence: Evidence, findings: Findings, limit: Size) -> Text {
  var report = Report { book, evidence }
  report.add_evidence()
  for index, assumed in findings.explanations { report.add_explanation(index + 1, assumed) }
  report.add_summary(findings, limit)
  if not findings.explanations.is_empty() { report.add_question(findings.explanations) }

  report.text
}

fn Report.add_evidence(edit self) {
  @add_facts("Seen: ", @evidence.seen)
  @add_facts("Confirmed absent: ", @evidence.absent)
  @add_facts("Known: ", @evidence.known)
  @add_facts("Unsure: ", @evidence.unsure)
}

fn Report.add_explanation(edit self, number: Int, assumed: [Fact]) {
  @text.add("\n")
  what = if assumed.is_empty() { "nothing beyond what's known" } else { @names(assumed, " and ") }
  @add_line("{number}. ", "Assume {what}")

  prediction = @evidence.predict(@book.theory, assumed)
  unreported = prediction.steps
    .filter(step => step.rule is not none and not @evidence.is_present(step.fact))
    .map(step => step.fact)
  @add_facts("   Also predicts, unconfirmed: ", unreported)
}

fn Report.add_summary(edit self, findings: Findings, limit: Size) {
  count = findings.explanations.size
  found = if count == 0 { "no explanation" } else { count.with_noun("explanation", "explanations") }
  @text.add("\n")
  if findings.is_cut_short {
    size = limit.with_noun("assumption", "assumptions")
    @add_line("", "Found {found} within the size limit of {size}.")
    @add_line("", "The size limit cut the search short, so larger explanations may exist.")
    @add_line("", "To look for them, use --limit {limit + 1}.")
  } else {
    @add_line("", "Found {found}. The search was complete: these rules give no other.")
  }
}

fn Report.add_question(edit self, explanations: [List<Fact>]) {
  @text.add("\n")
  theory = @book.theory
  fact = question.next_question(theory, @evidence, explanations, @book.observable()) else {
    @add_line("", "No next question: nothing that's left to ask would test what was found.")
    return
  }

  var if_seen = List<Int>(), if_absent = List<Int>()
  for index, assumed in explanations {
    is_predicted = @evidence.predict(theory, assumed).holds[fact]
    edit standing = if is_predicted { if_seen } else { if_absent }
    standing.push(index + 1)
  }

  name = @book.name(fact)
  if if_absent.is_empty() and explanations.size > 1 {
    @add_line("", "Nothing that's left to ask separates these, but one question tests them all.")
  }

  @add_line("Next question: ", @book.wording(fact) else "Is there any sign of {name}?")
  @add_line("   Yes ", "(seen: {name}) keeps {numbered("explanation", if_seen)}")
  @add_line("   No ", "(absent: {name}) keeps {numbered("explanation", if_absent)}")
}

// Gives "none", "line 4" or "lines 4, 7".
fn numbered(noun: Str, numbers: [Int]) -> Text {
  if numbers.is_empty() { return "none" }
  plural = if numbers.size > 1 { "s" } else { "" }
  "{noun}{plural} {numbers.map(number => "{number}").join(", ")}"
}

fn Report.names(self, facts: [Fact], separator: Str) -> Text {
  facts.map(fact => @book.name(fact)).join(separator)
}

// Adds nothing if there are no facts.
fn Report.add_facts(edit self, label: Str, facts: [Fact]) {
  if not facts.is_empty() { @add_line(label, @names(facts, ", ")) }
}

// Wraps the body so that it stays to the right of the label.
fn Report.add_line(edit self, label: Str, body: Str) {
  rows =
    wrapping.at_spaces(body, F64(page_width - label.size), word => F64(unicode.display_width(word)))
  @text.add("{label}{rows.join("\n" + " ".repeat(label.size))}\n")
}
