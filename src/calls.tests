// Generated calls from a ranch, written out as a user would write them, and a slow model of the
// report that each should get. The model uses none of the real code.
import random
import ./evidence { Evidence }
import ./logic { Exclusion, Fact }
import ./worlds {
  SmallFact, SmallRule, World, consequences, fact_count, random_world, uncertain_world,
}

// These are long enough that some of a report's lines wrap.
const fact_names: List<Text> = [
  "lead in reach",
  "high-sulfate water",
  "drought-stressed forage",
  "algae bloom on the pond",
  "brain damage",
  "blindness",
  "labored breathing",
  "sudden deaths among the calves",
]

pub data Call {
  world: World,
  facts: List<Fact>,  // In the order that the rule file first mentions them.
  hidden: List<Fact>,
  worded: List<Fact>,  // These have an `ask` line.
  limit: Int,
  show: Int? = none,
}

pub fn random_call(seed: u64) -> Call {
  var world = random_world(seed), rng = random.new(~seed)

  // Most of those worlds have one explanation or none, so half of the calls get a plainer one.
  if rng.below(2) == 0 { world = layered_world(edit rng) }

  call_about(world, edit rng)
}

// Few of those calls turn on a circumstance, so here two or three of the five causes can't be
// assumed.
pub fn circumstantial_call(seed: u64) -> Call {
  var rng = random.new(seed), world = World { evidence: Evidence { seen: [5] } }
  for _ in 0..4 + rng.below(8) {
    other_cause: SmallFact? = if rng.below(3) > 0 { SmallFact(rng.below(7)) } else { none }
    world.rules.push(SmallRule { cause: rng.below(5), other_cause, effect: 5 + rng.below(3) })
  }

  world.assumable = List.filled_by(2 + rng.below(2), fact => Fact(fact))
  if rng.below(2) == 0 { world.evidence.seen.push(6) }
  if rng.below(2) == 0 { world.evidence.absent.push(7) }
  if rng.below(4) == 0 { world.evidence.unsure.push(4) }
  if rng.below(2) == 0 {
    world.exclusions.push(Exclusion { facts: [rng.below(5), 7], most: 1, line: 0 })
  }

  call_about(world, edit rng)
}

// A call of any of those kinds, or a more tangled one, in which many rules only sometimes apply.
pub fn uncertain_call(seed: u64) -> Call {
  var rng = random.new(seed +% 1)
  if rng.below(2) == 0 { return call_about(uncertain_world(seed), edit rng) }

  var call = if rng.below(3) == 0 { circumstantial_call(seed) } else { random_call(seed) }
  call.world.loosen(edit rng)
  call
}

fn call_about(take world: World, edit rng: random.Rng) -> Call {
  for index, edit exclusion in world.exclusions { exclusion.line = world.rules.size + index + 1 }
  facts = Set.of(
    world.rules.flat_map(rule => rule.causes() + [rule.effect])
      + world.exclusions.flat_map(exclusion => exclusion.facts)
  ).keys()

  // The command refuses a name that the rules don't have.
  world.assumable = facts.filter(fact => world.assumable.has(fact))
  world.evidence.seen.retain(fact => facts.has(fact))
  world.evidence.absent.retain(fact => facts.has(fact))
  world.evidence.known.retain(fact => facts.has(fact))
  world.evidence.unsure.retain(fact => facts.has(fact))

  hidden = facts.filter(_ => rng.below(6) == 0)
  worded = facts.filter(fact => not hidden.has(fact) and rng.below(3) == 0)
  Call { world, facts, hidden, worded, limit: rng.below(4) }
}

// Five causes lead straight to three signs, alone or in pairs, and some exclude each other.
fn layered_world(edit rng: random.Rng) -> World {
  var world = World { assumable: [0, 1, 2, 3, 4], evidence: Evidence { seen: [5] } }
  for _ in 0..4 + rng.below(14) {
    other_cause: SmallFact? = if rng.below(3) == 0 { SmallFact(rng.below(5)) } else { none }
    world.rules.push(SmallRule { cause: rng.below(5), other_cause, effect: 5 + rng.below(3) })
  }

  if rng.below(2) == 0 { world.evidence.seen.push(6) }
  if rng.below(4) == 0 { world.evidence.unsure.push(7) }
  if rng.below(4) == 0 {
    world.exclusions.push(Exclusion { facts: [0, 1, 2], most: 1, line: 0 })
  }

  world
}

fn names(facts: [Fact], separator: Str = ", ") -> Text {
  facts.map(fact => fact_names[fact]).join(separator)
}

pub fn fact_named(name: Str) -> Fact {
  fact_names.find_where(other => other == name) else panic("{name} isn't a name")
}

fn rule_text(rule: SmallRule) -> Text {
  "{names(rule.causes(), " and ")} -> {fact_names[rule.effect]}"
}

fn wording(fact: Fact) -> Text { "What of {fact_names[fact]}?" }

pub fn Call.rule_file(self) -> Text {
  var lines = @world.rules.map(rule => if rule.is_sometimes {
    "sometimes: {rule_text(rule)}"
  } else {
    rule_text(rule)
  })

  for exclusion in @world.exclusions {
    is_all = exclusion.most == exclusion.facts.size - 1
    lines.push(
      "{if is_all { "never together" } else { "at most one of" }}: {names(exclusion.facts)}"
    )
  }

  for fact in @world.assumable { lines.push("may assume: {fact_names[fact]}") }
  for fact in @hidden { lines.push("hidden: {fact_names[fact]}") }
  for fact in @worded { lines.push("ask {fact_names[fact]}: {wording(fact)}") }
  lines.join("\n")
}

// Each heading of the case, how a report labels it, and what's under it.
fn Call.headings(self) -> List<(Text, Text, List<Fact>)> {
  [
    ("seen", "Seen", @world.evidence.seen),
    ("absent", "Confirmed absent", @world.evidence.absent),
    ("known", "Known", @world.evidence.known),
    ("unsure", "Unsure", @world.evidence.unsure),
  ]
}

pub fn Call.case_file(self) -> Text {
  @headings().map(((heading, _, facts)) => "{heading}: {names(facts)}\n").join("")
}

pub fn Call.case_options(self) -> Text {
  @headings()
    .flat_map(((heading, _, facts)) => facts.map(fact => "--{heading} '{fact_names[fact]}'"))
    .join(" ")
}

// Returns the explanations within the limit, in the order that they're to be listed.
pub fn Call.explanations(self) -> List<List<Fact>> {
  @world.explanations()
    .filter(set => set.size <= @limit)
    .sorted_by(set => (set.size, set.map(fact => @facts.find(fact) else panic("it's mentioned"))))
}

// Puts the text on one line, with one space between its words.
pub fn unwrapped(text: Str) -> Text { text.words().list().join(" ") }

pub fn paragraphs(report: Str) -> List<Text> {
  report.split_text("\n\n").map(text => unwrapped(text))
}

// Checks every paragraph of the report, however its lines are wrapped.
pub fn Call.expect_report(self, report: Str) {
  var unread = paragraphs(report).reversed()
  expect unread.pop() == @case_paragraph()

  explanations = @explanations()
  for index, assumed in explanations {
    if @is_shown(index + 1) {
      @expect_explanation(index + 1, assumed, unread.pop() else "")
    }
  }

  if @show is some(most) and explanations.size > most {
    expect unread.pop()
      == "Not shown: {explanations.size - most} more. To see them, use --show {explanations.size}."
  }

  is_cut_short = report.contains("cut the search short")
  if @world.explanations().size > explanations.size { expect is_cut_short }
  if @limit >= @world.assumable.size { expect not is_cut_short }

  if not @world.allows(@world.evidence.seen) {
    heading = "The case contradicts the rules, whatever is assumed: - "
    @expect_reason([], (unread.pop() else "").trim_prefix(heading))
  } else {
    if not @ruled_out_causes().is_empty() { @expect_ruled_out(unread.pop() else "") }
    if @circumstances_paragraph() is some(paragraph) { expect unread.pop() == paragraph }
    if explanations.is_empty() and not is_cut_short { expect unread.pop() == @dead_end_paragraph() }
  }

  expect unread.pop() == @summary_paragraph(explanations.size, is_cut_short)
  if (@question_paragraph(explanations) else @opening_question()) is some(paragraph) {
    expect unread.pop() == paragraph
  } else if not explanations.is_empty() {
    expect unread.pop() == "No next question: nothing that's left to ask would test what was found."
  }

  expect unread == []
}

fn Call.is_shown(self, number: Int) -> Bool {
  if @show is some(most) { number <= most } else { true }
}

fn Call.case_paragraph(self) -> Text {
  @headings()
    .filter(((_, _, facts)) => not facts.is_empty())
    .map(((_, label, facts)) => "{label}: {names(facts)}")
    .join(" ")
}

fn Call.rule_at(self, line: Str) -> SmallRule {
  @world.rules[(line.to_int() else panic("{line} isn't a line number")) - 1]
}

// Any chain of the file's rules will do, if it leads from the assumptions to the signs in a fitting
// course, and needs each of its sometimes effects.
fn Call.expect_explanation(self, number: Int, assumed: [Fact], paragraph: Str) {
  (start, maybe) = paragraph.cut_text(" May also give: ")
  (reasoning, also) = start.cut_text(" Also predicts, unconfirmed: ")
  parts = reasoning.split_text(" line ").list()
  what = if assumed.is_empty() { "nothing beyond what's known" } else { names(assumed, " and ") }
  expect parts[0] == "{number}. Assume {what}"

  evidence = @world.evidence
  var reached = Set.of(evidence.known + assumed), chances = List<SmallRule>()
  for step in parts[1..] {
    (label, text) = step.cut_text(": ")
    rule = @rule_at(label.trim_suffix(" (sometimes)"))
    expect text == rule_text(rule)[..] and label.ends_with(" (sometimes)") == rule.is_sometimes
    expect rule.causes().all(cause => reached.has(cause)) and reached.add(rule.effect)
    if rule.is_sometimes { chances.push(rule) }
  }

  expect evidence.seen.all(sign => reached.has(sign)) and @world.allows(reached.keys())
  for spare in chances {
    rules =
      @world.rules.filter(rule => not rule.is_sometimes or (chances.has(rule) and rule != spare))
    without_it = consequences(rules, evidence.known + assumed)
    expect not evidence.seen.all(sign => without_it.has(sign))
  }

  courses = @world.fitting_courses(assumed)
  certain = @facts.filter(fact => courses.all(course => course.has(fact)))
  optional =
    @facts.filter(fact => not certain.has(fact) and courses.any(course => course.has(fact)))
  expect (maybe else "") == names(optional) and (maybe is none) == optional.is_empty()

  unconfirmed = certain.filter(fact => not (evidence.seen + evidence.known + assumed).has(fact))
  listed = if also is some(text) { text.split_text(", ").map(name => Text(name)) } else { [] }
  expect listed.sorted() == unconfirmed.map(fact => fact_names[fact]).sorted()
}

// Returns the seen signs, and all that the rules could use on the way to one.
fn Call.relevant(self) -> Set<Fact> {
  backward = @world.rules.flat_map(rule => {
    rule.causes().map(cause => SmallRule { cause: rule.effect, other_cause: none, effect: cause })
  })

  consequences(backward, @world.evidence.seen)
}

fn Call.ruled_out_causes(self) -> List<Fact> {
  @world.assumable.filter(fact => {
    @relevant().has(fact)
      and not @world.evidence.absent.has(fact)
      and not @world.allows(@world.evidence.seen + [fact])
  })
}

fn Call.expect_ruled_out(self, paragraph: Str) {
  items = paragraph.split_text(" - ").list()
  expect items[0] == "Ruled out:" and items.size == 1 + @ruled_out_causes().size
  for index, fact in @ruled_out_causes() {
    (name, reason) = items[index + 1].cut_text(": ")
    expect name == fact_names[fact][..]
    @expect_reason([fact], reason else "")
  }
}

// Any conflict will do, if it's real and the lines that are cited show it.
fn Call.expect_reason(self, assumed: [Fact], reason: Str) {
  evidence = @world.evidence
  if reason.cut_text(", which is confirmed absent (line") is (start, some(cited)) {
    rules = cited.trim_chars(ascii_set("s )")).split_text(", ").map(line => @rule_at(line))
    expect not rules.any(rule => rule.is_sometimes)
    shown = consequences(rules, evidence.seen + evidence.known + assumed)
    expect evidence.absent.any(sign => start == "predicts {fact_names[sign]}" and shown.has(sign))
  } else {
    predicted = @world.predicted(evidence.seen + assumed)
    expect @world.exclusions.any(exclusion => {
      together = exclusion.facts.filter(fact => predicted.has(fact))
      together.size > exclusion.most
        and reason == "{names(together, " and ")} can't occur together (line {exclusion.line})"
    })
  }
}

fn Call.is_caused(self, fact: Fact) -> Bool { @world.rules.any(rule => rule.effect == fact) }

fn Call.is_unknown_circumstance(self, fact: Fact) -> Bool {
  evidence = @world.evidence
  not @is_caused(fact)
    and not (@world.assumable + evidence.seen + evidence.known + evidence.absent).has(fact)
}

// The same call, once the ranch has said that the fact is true.
pub fn Call.knowing(self, fact: Fact) -> Call {
  var call = copy self
  call.world.evidence.unsure.retain(other => other != fact)
  call.world.evidence.known.push(fact)
  call
}

fn Call.opened_by(self, fact: Fact) -> List<List<Fact>> {
  found = @explanations()
  @knowing(fact).explanations().filter(set => {
    not found.has(set) and found.all(other => set.size <= other.size)
  })
}

fn Call.if_true(self, fact: Fact) -> Text {
  opened = @opened_by(fact)
  first = opened.first() else return ""
  " If true, explained by: {if first.is_empty() { "that alone" } else { names(first, " and ") }}"
    + if opened.size == 1 { "" } else { " (first of {opened.size})" }
}

fn Call.circumstances_paragraph(self) -> Text? {
  evidence = @world.evidence
  relevant = @relevant()
  touching = @world.exclusions.filter(exclusion => exclusion.facts.any(fact => relevant.has(fact)))
  missing = @facts.filter(fact => {
    rules_out =
      not @refuted(@explanations(), fact).is_empty() and @world.allows(evidence.seen + [fact])
    (relevant.has(fact) or touching.any(exclusion => exclusion.facts.has(fact)) or rules_out)
      and @is_unknown_circumstance(fact)
  })

  if missing.is_empty() { return none }
  items = missing.map(fact => {
    " - {fact_names[fact]}{if @worded.has(fact) { ": {wording(fact)}" } else { "" }}"
      + @if_true(fact)
  })

  "Unknown and not assumable, so left out (if true, add as known):{items.join("")}"
}

fn Call.dead_end_paragraph(self) -> Text {
  seen = @world.evidence.seen
  open = @world.assumable.filter(fact => @world.allows(seen + [fact]))
  attainable = consequences(@world.rules, @world.evidence.known + open)
  stranded = seen.filter(sign => not attainable.has(sign))
  if stranded.is_empty() {
    "Each sign has a possible cause, but every set that covers them all predicts something absent, "
      + "or things that can't occur together."
  } else {
    "Nothing that can be assumed here accounts for: {names(stranded)} "
      + "If something needs no explanation, list it as known instead of seen."
  }
}

fn Call.summary_paragraph(self, count: Int, is_cut_short: Bool) -> Text {
  found = match count {
    0 => "Found no explanation"
    1 => "Found 1 explanation"
    else => "Found {count} explanations"
  }

  if not is_cut_short {
    return "{found}. The search was complete: these rules give no other."
  }

  "{found} within the size limit of {@limit} assumption{if @limit == 1 { "" } else { "s" }}. "
    + "The size limit cut the search short, so larger explanations may exist. "
    + "To look for them, use --limit {@limit + 1}."
}

// Returns the numbers of the explanations that still stand after this answer.
fn Call.kept(self, explanations: [List<Fact>], fact: Fact, is_seen: Bool) -> List<Int> {
  List
    .filled_by(explanations.size, index => index + 1)
    .filter(
      number => @world.fitting_courses(explanations[number - 1])
        .any(course => course.has(fact) == is_seen)
    )
}

// Returns the numbers of the explanations that conflict with the fact.
fn Call.refuted(self, explanations: [List<Fact>], fact: Fact) -> List<Int> {
  List
    .filled_by(explanations.size, index => index + 1)
    .filter(number => not @world.fits(explanations[number - 1] + [fact]))
}

// Returns how many explanations a yes leaves, and how many a no does.
fn Call.counts(self, explanations: [List<Fact>], fact: Fact) -> List<Int> {
  (yes, no) = (@kept(explanations, fact, true).size, @kept(explanations, fact, false).size)
  [if yes > 0 { yes } else { explanations.size - @refuted(explanations, fact).size }, no]
}

fn Call.numbered(self, kept: [Int]) -> Text {
  if kept.is_empty() { return "none" }

  shown = kept.filter(number => @is_shown(number))
  left_out = kept.count(number => not @is_shown(number))
  rest = if left_out > 0 { " (and {left_out} not shown)" } else { "" }
  match shown {
    [] => "none of those shown{rest}"
    [only] => "explanation {only}{rest}"
    else => "explanations {shown.map(number => "{number}").join(", ")}{rest}"
  }
}

fn Call.question_about(self, fact: Fact) -> Text {
  if @worded.has(fact) { wording(fact) } else { "Is there any sign of {fact_names[fact]}?" }
}

fn Call.opening_question(self) -> Text? {
  askable = (@worded + @facts).filter(fact => {
    @is_unknown_circumstance(fact) and not (@hidden + @world.evidence.unsure).has(fact)
  })

  for size in 0..=@limit {
    best = askable.first_where(fact => @opened_by(fact).any(set => set.size == size)) else continue
    name = fact_names[best]
    return "Next question: {@question_about(best)}"
      + " Yes (known: {name}) opens a new explanation No (absent: {name}) opens none"
  }

  none
}

fn Call.question_paragraph(self, explanations: [List<Fact>]) -> Text? {
  answered = @headings().flat_map(((_, _, facts)) => facts)
  askable = @facts.filter(fact => {
    is_sign = @is_caused(fact) and not (@world.assumable + @hidden).has(fact)
    (is_sign or @worded.has(fact))
      and not answered.has(fact)
      and @counts(explanations, fact).any(count => count < explanations.size)
      and @world.allows(@world.evidence.seen + [fact])
  })

  best = askable.min_by(fact => {
    total = explanations.size
    counts = @counts(explanations, fact).sorted()
    (better, worse) = (counts[0], counts[1])
    from_half = (total - 2 * better).abs()
    is_possible = not @kept(explanations, fact, true).is_empty()
    rank = if worse < total {
      (1, worse, better)
    } else if is_possible and better > 0 {
      (2, from_half, 0)
    } else {
      (3, from_half, 0)
    }

    is_foregone = @world.predicted(@world.evidence.seen).has(fact)
    (rank, is_foregone, not is_possible, not @worded.has(fact))
  }) else return none

  (yes, no) = (@kept(explanations, best, true), @kept(explanations, best, false))
  refuted = @refuted(explanations, best)
  caveat = if (no.is_empty() or refuted.size == explanations.size) and explanations.size > 1 {
    "Nothing that's left to ask separates these, but one question tests them all. "
  } else {
    ""
  }

  name = fact_names[best]
  heading = if not yes.is_empty() or (@is_caused(best) and not @world.assumable.has(best)) {
    "seen"
  } else {
    "known"
  }

  after_yes = if yes.is_empty() {
    "rules out {@numbered(refuted)}"
  } else {
    "keeps {@numbered(yes)}"
  }

  "{caveat}Next question: {@question_about(best)}"
    + " Yes ({heading}: {name}) {after_yes} No (absent: {name}) keeps {@numbered(no)}"
}
