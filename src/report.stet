// Words the findings for the veterinarian.
//
// Each part of the report is a function that returns its text, so that claims can name it. A part
// after the first begins with a blank line, or is empty if it has nothing to say.
import unicode
import unicode/wrapping
import ./backward
import ./courses { Courses }
import ./evidence { Conflict, Evidence }
import ./forward { Prediction }
import ./logic { Fact, holds_in }
import ./obstacles
import ./outlook { Outlook }
import ./prospects { Prospect }
import ./question
import ./rulebook { Rulebook }
import ./search { Findings }

const page_width = 80

// The most explanations to print.
pub type MostShown = Int where it >= 1

type Report { book: read Rulebook, courses: Courses }
  claim identical(@courses.theory, @book.theory)

fn Report.new(book: Rulebook, evidence: Evidence) -> Report {
  claim identical(result.book, book) and identical(result.courses.evidence, evidence)

  Report { book, courses: Courses(book.theory, evidence) }
}

// Prints every explanation, unless `show` is set.
pub fn write(
  book: Rulebook,
  evidence: Evidence,
  findings: Findings,
  limit: Size,
  show: MostShown? = none,
) -> Text {
  proved require evidence.can_fit_each(book.theory, findings.explanations)
  proved require evidence.needs_at_least(
    book.theory,
    search.size_to_match(findings.explanations, limit),
  )
  spec parts = Report(book, evidence)
  spec explanations = findings.explanations
  spec all_prospects = prospects.find(book.theory, evidence, explanations, limit)
  spec count = if show is some(most) and most < explanations.size {
    Int(most)
  } else {
    explanations.size
  }

  // The first explanations are printed once each, in order, and the rest are counted. The summary
  // is never left out.
  claim result.bytes
    == parts.opening().bytes
      + parts.listing(explanations, count)
      + not_shown(explanations.size, count).bytes
      + parts.obstacles(findings, all_prospects).bytes
      + summary(findings, limit).bytes
      + parts.advice(explanations, all_prospects, count).bytes

  // It begins as any report that shows fewer does.
  claim every fewer in 0..=count {
    result.bytes.starts_with(parts.opening().bytes + parts.listing(explanations, fewer))
  } by {
    listing_grows(parts, explanations, fewer, count)
  }

  report = Report(book, evidence)
  total = findings.explanations.size
  shown = min(show else total, total)
  var text = report.opening()
  for index, assumed in findings.explanations[..shown] {
    // So far, the text is the case and the explanations before this one.
    invariant text.bytes == report.opening().bytes + report.listing(explanations, index)

    text.add(report.explanation(index + 1, assumed))
  }

  opened = prospects.find(book.theory, evidence, findings.explanations, limit)
  text.add(not_shown(total, shown))
  text.add(report.obstacles(findings, opened))
  text.add(summary(findings, limit))
  text.add(report.advice(findings.explanations, opened, shown))

  text
}

// The first `count` explanations, numbered from 1.
spec fn Report.listing(self, explanations: [List<Fact>], count: Int) -> [u8] {
  if count <= 0 or count > explanations.size { return [] }
  @listing(explanations, count - 1) + @explanation(count, explanations[count - 1]).bytes
}

// A shortened report begins as the full one does, to the end of its last explanation. If it leaves
// none out, it's the full report.
pub proof fn shown_as_in_full(
  book: Rulebook,
  evidence: Evidence,
  findings: Findings,
  limit: Size,
  show: MostShown,
) {
  require evidence.can_fit_each(book.theory, findings.explanations)
  require evidence.needs_at_least(book.theory, search.size_to_match(findings.explanations, limit))

  spec parts = Report(book, evidence)
  spec explanations = findings.explanations
  claim if write(book, evidence, findings, limit) returns full
      and write(book, evidence, findings, limit, show) returns short {
    if show < explanations.size {
      start = parts.opening().bytes + parts.listing(explanations, show)
      short.bytes.starts_with(start) and full.bytes.starts_with(start)
    } else {
      short == full
    }
  }
}

proof fn listing_grows(report: Report, explanations: [List<Fact>], fewer: Int, more: Int) {
  require 0 <= fewer <= more <= explanations.size
  claim report.listing(explanations, more).starts_with(report.listing(explanations, fewer))

  if fewer < more { listing_grows(report, explanations, fewer, more - 1) }
}

fn Report.opening(self) -> Text {
  @fact_line("Seen: ", @courses.evidence.seen)
    + @fact_line("Confirmed absent: ", @courses.evidence.absent)
    + @fact_line("Known: ", @courses.evidence.known)
    + @fact_line("Unsure: ", @courses.evidence.unsure)
}

fn Report.explanation(self, number: Int, assumed: [Fact]) -> Text {
  claim if not assumed.is_empty() {
    result.starts_with("\n" + line("{number}. ", "Assume {@names(assumed, " and ")}"))
  }

  claim if Outlook.of(@courses, assumed) returns outlook { result.ends_with(@predictions(outlook)) }
  claim if @courses.evidence.can_fit(@book.theory, assumed)
      and Outlook.of(@courses, assumed) returns outlook
      and @unconfirmed(outlook) returns certain
      and outlook.optional_facts() returns optional {
    @are_unconfirmed(certain, assumed) and @are_optional(optional, assumed)
  }

  what = if assumed.is_empty() { "nothing beyond what's known" } else { @names(assumed, " and ") }
  outlook = Outlook.of(@courses, assumed)
  heading = line("{number}. ", "Assume {what}")
  "\n{heading}{@reasoning(outlook.course)}{@predictions(outlook)}"
}

fn Report.predictions(self, outlook: Outlook) -> Text {
  claim if @unconfirmed(outlook) returns facts and not facts.is_empty() {
    result.starts_with(line("   Also predicts, unconfirmed: ", @names(facts, ", ")))
  }

  claim if outlook.optional_facts() returns facts and not facts.is_empty() {
    result.ends_with(line("   May also give: ", @names(facts, ", ")))
  }

  @fact_line("   Also predicts, unconfirmed: ", @unconfirmed(outlook))
    + @fact_line("   May also give: ", outlook.optional_facts())
}

// These are all that's in every fitting course and not yet present. So a sign that's unmentioned or
// unsure is one.
spec fn Report.are_unconfirmed(self, facts: [Fact], assumed: [Fact]) -> Bool {
  every fact: Fact {
    facts.has(fact)
      == (not @courses.evidence.can_fit_without(@book.theory, assumed, fact)
        and not (@courses.evidence.seen + @courses.evidence.known + assumed).has(fact))
  }
}

spec fn Report.are_optional(self, facts: [Fact], assumed: [Fact]) -> Bool {
  every fact: Fact {
    facts.has(fact)
      == (@courses.evidence.can_fit_with(@book.theory, assumed, fact)
        and @courses.evidence.can_fit_without(@book.theory, assumed, fact))
  }
}

// Shows the rules that lead to the seen signs.
fn Report.reasoning(self, prediction: Prediction) -> Text {
  var text = ""
  for rules in prediction.rules_behind(@book.theory, @courses.evidence.seen)
      .group_by(rule => rule.line)
      .values() {
    effects = @names(rules.map(rule => rule.effect), ", ")
    label = "   line {rules[0].line}{if rules[0].is_sometimes { " (sometimes)" } else { "" }}: "
    text.add(line(label, "{@names(rules[0].causes, " and ")} -> {effects}"))
  }

  text
}

fn Report.unconfirmed(self, outlook: Outlook) -> List<Fact> {
  claim every fact: Fact {
    result.has(fact)
      == (holds_in(outlook.is_certain, fact)
        and not @courses.evidence.seen.has(fact)
        and not @courses.evidence.known.has(fact)
        and any step in outlook.course.steps { step.fact == fact and step.rule is not none })
  }

  outlook.course.steps
    .filter(
      step => step.rule is not none
        and outlook.is_certain[step.fact]
        and not @courses.evidence.is_present(step.fact)
    )
    .map(step => step.fact)
}

fn not_shown(total: Int, shown: Int) -> Text {
  // No explanation is left out in silence.
  claim result.is_empty() == (shown == total)

  if shown == total { return "" }
  "\nNot shown: {total - shown} more. To see them, use --show {total}.\n"
}

// Says why there aren't more explanations.
fn Report.obstacles(self, findings: Findings, opened: [Prospect]) -> Text {
  proved require @courses.evidence.can_fit_each(@book.theory, findings.explanations)

  if @courses.evidence.objection_to(@book.theory, []) is some(conflict) {
    return list("The case contradicts the rules, whatever is assumed:", [@describe(conflict, [])])
  }

  relevant = backward.all_causes(@book.theory, @courses.evidence.seen)
  var text =
    @ruled_out_causes(relevant) + @missing_circumstances(relevant, findings.explanations, opened)
  if findings.is_complete_and_empty() { text.add(@dead_end()) }

  text
}

fn Report.ruled_out_causes(self, relevant: Set<Fact>) -> Text {
  reasons = obstacles.ruled_out_causes(@book.theory, @courses.evidence, relevant)
    .map(((cause, conflict)) => "{@book.name(cause)}: {@describe(conflict, [cause])}")
  list("Ruled out:", reasons)
}

fn Report.describe(self, conflict: Conflict, assumed: [Fact]) -> Text {
  match conflict {
    :together(facts, number) => "{@names(facts, " and ")} can't occur together (line {number})"
    :predicts_absent(sign) => {
      lines = obstacles.lines_predicting(@book.theory, @courses.evidence, assumed, sign)
      "predicts {@book.name(sign)}, which is confirmed absent ({numbered("line", lines)})"
    }
  }
}

// A circumstance can't be assumed, so until it's reported, the rules that need it stay idle. This
// also brings a misspelled cause to light.
fn Report.missing_circumstances(
  self,
  relevant: Set<Fact>,
  explanations: [List<Fact>],
  opened: [Prospect],
) -> Text {
  proved require @courses.evidence.can_fit_each(@book.theory, explanations)

  missing = prospects.circumstances_to_list(@courses, relevant, explanations)
  if missing.is_empty() { return "" }

  notes = Map.of(opened, prospect => (prospect.circumstance, @if_true(prospect)))
  var text = "\nUnknown and not assumable, so left out (if true, add as known):\n"
  for fact in missing {
    name = @book.name(fact)
    text.add(
      line(
        " - ",
        if @book.wording(fact) is some(wording) { "{name}: {wording}" } else { Text(name) },
      )
    )
    if notes.get(fact) is some(note) { text.add(note) }
  }

  text
}

fn Report.if_true(self, prospect: Prospect) -> Text {
  what = if prospect.first.is_empty() { "that alone" } else { @names(prospect.first, " and ") }
  others = if prospect.count > 1 { " (first of {prospect.count})" } else { "" }
  line("   If true, explained by: ", "{what}{others}")
}

// Says why a complete search found nothing.
fn Report.dead_end(self) -> Text {
  stranded = obstacles.stranded_signs(@book.theory, @courses.evidence)
  if stranded.is_empty() {
    "\n" + line(
      "",
      "Each sign has a possible cause, but every set that covers them all predicts something absent, "
        + "or things that can't occur together.",
    )
  } else {
    "\n"
      + @fact_line("Nothing that can be assumed here accounts for: ", stranded)
      + line("", "If something needs no explanation, list it as known instead of seen.")
  }
}

fn summary(findings: Findings, limit: Size) -> Text {
  claim if findings.is_cut_short {
    result.contains(
      line("", "The size limit cut the search short, so larger explanations may exist.")
    )
  } else {
    result.ends_with(
      line("", "Found {found(findings)}. The search was complete: these rules give no other.")
    )
  }

  if findings.is_cut_short {
    size = limit.with_noun("assumption", "assumptions")
    "\n"
      + line("", "Found {found(findings)} within the size limit of {size}.")
      + line("", "The size limit cut the search short, so larger explanations may exist.")
      + line("", "To look for them, use --limit {limit + 1}.")
  } else {
    "\n" + line("", "Found {found(findings)}. The search was complete: these rules give no other.")
  }
}

fn found(findings: Findings) -> Text {
  count = findings.explanations.size
  if count == 0 { "no explanation" } else { count.with_noun("explanation", "explanations") }
}

// Gives the next question, if there is one. It's chosen for all the explanations, though only the
// first `shown` were printed.
fn Report.advice(self, explanations: [List<Fact>], opened: [Prospect], shown: Int) -> Text {
  proved require @courses.evidence.can_fit_each(@book.theory, explanations)
  claim if question.next_question(@courses, explanations, @book.observable()) returns some(fact) {
    result.ends_with(@ask(fact, question.split(@courses, explanations, fact), shown))
  }

  claim if question.next_question(@courses, explanations, @book.observable()) returns none
      and prospects.best_to_ask(@book, @courses.evidence, opened) returns some(circumstance) {
    result.ends_with(@ask_to_open(circumstance))
  }

  claim if explanations.is_empty()
      and prospects.best_to_ask(@book, @courses.evidence, opened) returns none {
    result.is_empty()
  }

  // No answer has the number of an explanation that wasn't printed.
  claim before numbered(_, numbers) {
    every number in numbers { 1 <= number <= shown }
  }

  fact = question.next_question(@courses, explanations, @book.observable()) else {
    if prospects.best_to_ask(@book, @courses.evidence, opened) is some(circumstance) {
      return "\n" + @ask_to_open(circumstance)
    }

    if explanations.is_empty() { return "" }
    return "\n"
      + line("", "No next question: nothing that's left to ask would test what was found.")
  }

  kept = question.split(@courses, explanations, fact)
  caveat = if kept.tests_all(explanations.size) and explanations.size > 1 {
    line("", "Nothing that's left to ask separates these, but one question tests them all.")
  } else {
    ""
  }

  "\n{caveat}{@ask(fact, kept, shown)}"
}

fn Report.ask(self, fact: Fact, kept: question.Split, shown: Int) -> Text {
  name = @book.name(fact)
  yes = if kept.if_seen.is_empty() {
    heading = if @book.theory.role(fact) is :effect { "seen" } else { "known" }
    "({heading}: {name}) rules out {cite(kept.refuted, shown)}"
  } else {
    "(seen: {name}) keeps {cite(kept.if_seen, shown)}"
  }

  @question_line(fact)
    + line("   Yes ", yes)
    + line("   No ", "(absent: {name}) keeps {cite(kept.if_absent, shown)}")
}

// Gives the numbers of those of these explanations that were printed, and counts the others.
fn cite(numbers: [Int], shown: Int) -> Text {
  spec left_out = numbers.count(number => number > shown)
  claim if left_out == 0 {
    result == numbered("explanation", numbers)
  } else {
    result.ends_with(" (and {left_out} not shown)")
  }

  claim if numbers.filter(number => number <= shown) returns those and not those.is_empty() {
    result.starts_with(numbered("explanation", those))
  }

  printed = numbers.filter(number => number <= shown)
  others = numbers.size - printed.size
  if others == 0 { return numbered("explanation", printed) }

  which = if printed.is_empty() { "none of those shown" } else { numbered("explanation", printed) }
  "{which} (and {others} not shown)"
}

fn Report.ask_to_open(self, circumstance: Fact) -> Text {
  name = @book.name(circumstance)
  @question_line(circumstance)
    + line("   Yes ", "(known: {name}) opens a new explanation")
    + line("   No ", "(absent: {name}) opens none")
}

fn Report.question_line(self, fact: Fact) -> Text {
  line("Next question: ", @book.wording(fact) else "Is there any sign of {@book.name(fact)}?")
}

// Gives "none", "line 4" or "lines 4, 7".
fn numbered(noun: Str, numbers: [Int]) -> Text {
  if numbers.is_empty() { return "none" }
  plural = if numbers.size > 1 { "s" } else { "" }
  "{noun}{plural} {numbers.map(number => "{number}").join(", ")}"
}

fn Report.names(self, facts: [Fact], separator: Str) -> Text {
  facts.map(fact => @book.name(fact)).join(separator)
}

// This is empty if there are no facts.
fn Report.fact_line(self, label: Str, facts: [Fact]) -> Text {
  if facts.is_empty() { "" } else { line(label, @names(facts, ", ")) }
}

// This is empty if there are no items.
fn list(heading: Str, items: [Text]) -> Text {
  if items.is_empty() {
    ""
  } else {
    "\n{heading}\n{items.map(item => line(" - ", item)).join("")}"
  }
}

// Wraps the body so that it stays to the right of the label.
fn line(label: Str, body: Str) -> Text {
  rows =
    wrapping.at_spaces(body, F64(page_width - label.size), word => F64(unicode.display_width(word)))
  if rows is [only] { return "{label}{only}\n" }  // Most lines fit, and this is quicker.

  "{label}{rows.join("\n" + " ".repeat(label.size))}\n"
}
