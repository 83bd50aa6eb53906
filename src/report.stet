// Words the findings for the veterinarian.
import unicode
import unicode/wrapping
import ./backward
import ./evidence { Conflict, Evidence }
import ./logic { Fact }
import ./question
import ./rulebook { Rulebook }
import ./search { Findings }

const page_width = 80

type Report { book: read Rulebook, evidence: read Evidence, text: Text = "" }

pub fn write(book: Rulebook, evidence: Evidence, findings: Findings, limit: Size) -> Text {
  var report = Report { book, evidence }
  report.add_evidence()
  for index, assumed in findings.explanations { report.add_explanation(index + 1, assumed) }
  if evidence.objection_to(book.theory, []) is some(conflict) {
    report.add_contradiction(conflict)
  } else {
    relevant = backward.all_causes(book.theory, evidence.seen)
    report.add_ruled_out(relevant)
    report.add_missing_circumstances(relevant)
    if findings == Findings {} { report.add_dead_end() }
  }

  report.add_summary(findings, limit)
  if not findings.explanations.is_empty() { report.add_question(findings.explanations) }

  report.text
}

fn Report.add_evidence(edit self) {
  @add_facts("Seen: ", @evidence.seen)
  @add_facts("Confirmed absent: ", @evidence.absent)
  @add_facts("Known: ", @evidence.known)
  @add_facts("Unsure: ", @evidence.unsure)
}

fn Report.add_explanation(edit self, number: Int, assumed: [Fact]) {
  @text.add("\n")
  what = if assumed.is_empty() { "nothing beyond what's known" } else { @names(assumed, " and ") }
  @add_line("{number}. ", "Assume {what}")

  prediction = @evidence.predict(@book.theory, assumed)
  for rules in prediction.rules_behind(@book.theory, @evidence.seen)
      .group_by(rule => rule.line)
      .values() {
    effects = @names(rules.map(rule => rule.effect), ", ")
    @add_line("   line {rules[0].line}: ", "{@names(rules[0].causes, " and ")} -> {effects}")
  }

  unreported = prediction.steps
    .filter(step => step.rule is not none and not @evidence.is_present(step.fact))
    .map(step => step.fact)
  @add_facts("   Also predicts, unconfirmed: ", unreported)
}

fn Report.add_contradiction(edit self, conflict: Conflict) {
  @add_list("The case contradicts the rules, whatever is assumed:", [@describe(conflict, [])])
}

// Lists the possible causes of the signs that no explanation can include.
fn Report.add_ruled_out(edit self, relevant: Set<Fact>) {
  theory = @book.theory
  var reasons = List<Text>()
  for fact in theory.facts() {
    if theory.is_assumable[fact] and relevant.has(fact) and not @evidence.absent.has(fact) {
      conflict = @evidence.objection_to(theory, [fact]) else continue
      reasons.push("{@book.name(fact)}: {@describe(conflict, [fact])}")
    }
  }

  @add_list("Ruled out:", reasons)
}

fn Report.describe(self, conflict: Conflict, assumed: [Fact]) -> Text {
  match conflict {
    :together(facts, line) => "{@names(facts, " and ")} can't occur together (line {line})"
    :predicts_absent(sign) => {
      prediction = @evidence.predict(@book.theory, @evidence.seen + assumed)
      lines = Set.of(prediction.rules_behind(@book.theory, [sign]).map(rule => rule.line)).keys()
      "predicts {@book.name(sign)}, which is confirmed absent ({numbered("line", lines)})"
    }
  }
}

// A circumstance can't be assumed, so until it's reported, the rules that need it stay idle. This
// also brings a misspelled cause to light.
fn Report.add_missing_circumstances(edit self, relevant: Set<Fact>) {
  theory = @book.theory
  var wanted = copy relevant
  for exclusion in theory.exclusions {
    if exclusion.facts.any(fact => relevant.has(fact)) { wanted.extend(exclusion.facts) }
  }

  missing = theory.facts().filter(fact => {
    wanted.has(fact)
      and theory.role(fact) is :circumstance
      and not @evidence.is_present(fact)
      and not @evidence.absent.has(fact)
  })

  items = missing.map(fact => {
    if @book.wording(fact) is some(wording) {
      "{@book.name(fact)}: {wording}"
    } else {
      Text(@book.name(fact))
    }
  })

  @add_list("Unknown and not assumable, so left out (if true, add as known):", items)
}

// Says why a complete search found nothing.
fn Report.add_dead_end(edit self) {
  theory = @book.theory
  is_attainable = @evidence.predict(theory, @evidence.open_assumptions(theory)).holds
  stranded = @evidence.seen.filter(sign => not is_attainable[sign])
  @text.add("\n")
  if stranded.is_empty() {
    @add_line(
      "",
      "Each sign has a possible cause, but every set that covers them all predicts something absent, "
        + "or things that can't occur together.",
    )
  } else {
    @add_facts("Nothing that can be assumed here accounts for: ", stranded)
    @add_line("", "If something needs no explanation, list it as known instead of seen.")
  }
}

fn Report.add_summary(edit self, findings: Findings, limit: Size) {
  count = findings.explanations.size
  found = if count == 0 { "no explanation" } else { count.with_noun("explanation", "explanations") }
  @text.add("\n")
  if findings.is_cut_short {
    size = limit.with_noun("assumption", "assumptions")
    @add_line("", "Found {found} within the size limit of {size}.")
    @add_line("", "The size limit cut the search short, so larger explanations may exist.")
    @add_line("", "To look for them, use --limit {limit + 1}.")
  } else {
    @add_line("", "Found {found}. The search was complete: these rules give no other.")
  }
}

fn Report.add_question(edit self, explanations: [List<Fact>]) {
  @text.add("\n")
  theory = @book.theory
  fact = question.next_question(theory, @evidence, explanations, @book.observable()) else {
    @add_line("", "No next question: nothing that's left to ask would test what was found.")
    return
  }

  var if_seen = List<Int>(), if_absent = List<Int>()
  for index, assumed in explanations {
    is_predicted = @evidence.predict(theory, assumed).holds[fact]
    edit standing = if is_predicted { if_seen } else { if_absent }
    standing.push(index + 1)
  }

  name = @book.name(fact)
  if if_absent.is_empty() and explanations.size > 1 {
    @add_line("", "Nothing that's left to ask separates these, but one question tests them all.")
  }

  @add_line("Next question: ", @book.wording(fact) else "Is there any sign of {name}?")
  @add_line("   Yes ", "(seen: {name}) keeps {numbered("explanation", if_seen)}")
  @add_line("   No ", "(absent: {name}) keeps {numbered("explanation", if_absent)}")
}

// Gives "none", "line 4" or "lines 4, 7".
fn numbered(noun: Str, numbers: [Int]) -> Text {
  if numbers.is_empty() { return "none" }
  plural = if numbers.size > 1 { "s" } else { "" }
  "{noun}{plural} {numbers.map(number => "{number}").join(", ")}"
}

fn Report.names(self, facts: [Fact], separator: Str) -> Text {
  facts.map(fact => @book.name(fact)).join(separator)
}

// Adds nothing if there are no facts.
fn Report.add_facts(edit self, label: Str, facts: [Fact]) {
  if not facts.is_empty() { @add_line(label, @names(facts, ", ")) }
}

// Adds nothing if there are no items.
fn Report.add_list(edit self, heading: Str, items: [Text]) {
  if not items.is_empty() { @text.add("\n{heading}\n") }
  for item in items { @add_line(" - ", item) }
}

// Wraps the body so that it stays to the right of the label.
fn Report.add_line(edit self, label: Str, body: Str) {
  rows =
    wrapping.at_spaces(body, F64(page_width - label.size), word => F64(unicode.display_width(word)))
  @text.add("{label}{rows.join("\n" + " ".repeat(label.size))}\n")
}
