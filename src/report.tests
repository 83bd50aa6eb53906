import ./case { Case }

const rules = """
  may assume: lead, sulfate, grubs, lice
  lead -> brain damage, bellowing
  sulfate and heat -> brain damage
  brain damage -> blindness, staggering
  grubs -> lumps
  lice -> itching
  never together: grubs, frost
  at most one of: lead, lice
  hidden: brain damage
  ask heat: Has it been hot?
  """

fn report_on(source: Str, rule_file: Str = rules, show: MostShown? = none) -> Text {
  book = rulebook.parse(rule_file)
  var case = Case.new()
  case.add_file(book, source)
  write(book, case.evidence(), search.explain(book.theory, case.evidence(), 3), 3, show)
}

test "shows the rules behind an explanation, and why another cause is ruled out" {
  expect report_on("seen: blindness, staggering\nabsent: bellowing\nknown: heat") == """
    Seen: blindness, staggering
    Confirmed absent: bellowing
    Known: heat

    1. Assume sulfate
       line 3: sulfate and heat -> brain damage
       line 4: brain damage -> blindness, staggering
       Also predicts, unconfirmed: brain damage

    Ruled out:
     - lead: predicts bellowing, which is confirmed absent (line 2)

    Found 1 explanation. The search was complete: these rules give no other.

    No next question: nothing that's left to ask would test what was found.

    """
}

test "names an unreported circumstance that a rule needs, but no unrelated one" {
  expect report_on("seen: blindness")
    .contains("as known):\n - heat: Has it been hot?\n   If true, explained by: sulfate\n\n")
  expect not report_on("seen: blindness\nabsent: heat").contains("as known")
}

test "says when the case itself breaks the rules" {
  expect report_on("seen: brain damage\nabsent: blindness")
    .contains("whatever is assumed:\n - predicts blindness, which is confirmed absent (line 4)\n")
  expect report_on("seen: lumps\nknown: grubs, frost")
    .contains("whatever is assumed:\n - grubs and frost can't occur together (line 7)\n")
}

test "says why nothing was found" {
  frosty = report_on("seen: lumps, itching\nknown: frost")
  expect frosty.contains(" - grubs: grubs and frost can't occur together (line 7)\n")
  expect frosty.contains("accounts for: lumps\n")
  expect report_on("seen: blindness, heat").contains("accounts for: heat\n")
  expect report_on("seen: blindness, itching").contains("Each sign has a possible cause, but")
}

test "halves of different rules don't use up the limit" {
  pairs =
    List.filled_by(30, n => "may assume: toxin {n}, dose {n}\ntoxin {n} and dose {n} -> deaths\n")
  expect report_on("seen: deaths", pairs.join(""))
    .contains("Found 30 explanations. The search was complete")
}

test "an explanation may need no assumption" {
  expect report_on("seen: lumps\nknown: grubs").contains("1. Assume nothing beyond what's known\n")
}

test "a question that can't separate the explanations says so" {
  expect report_on("seen: blindness\nknown: heat\nunsure: bellowing").ends_with("""
    Nothing that's left to ask separates these, but one question tests them all.
    Next question: Is there any sign of staggering?
       Yes (seen: staggering) keeps explanations 1, 2
       No (absent: staggering) keeps none

    """)
}

test "a long line wraps under its own start, and a long word isn't cut" {
  expect line("1. ", "cow ".repeat(20) + "calf") == "1. {"cow ".repeat(18)}cow\n   cow calf\n"
  expect line("1. ", "a {"x".repeat(90)} b") == "1. a\n   {"x".repeat(90)}\n   b\n"
}

test "a rule still counts if it comes from a second file that was joined on, with its byte-order mark" {
  joined = "\u{feff}may assume: lead\nlead -> blindness\n\u{feff}lead -> bellowing"
  expect report_on("seen: blindness\nabsent: bellowing", joined).contains("Found no explanation")
}

test "the question tests the assumption, and not the weather" {
  sunny = "may assume: lead\nheat -> panting\nlead -> blindness, bellowing"
  expect report_on("seen: blindness\nknown: heat", sunny).contains("any sign of bellowing?")
}

test "asks about something that can't occur together with one of the explanations" {
  watered = """
    may assume: algae, lead
    algae -> staggering
    lead -> staggering
    never together: algae, well water
    ask well water: Do they only drink from a well?
    """
  expect report_on("seen: staggering", watered).ends_with("""

    Next question: Do they only drink from a well?
       Yes (known: well water) rules out explanation 1
       No (absent: well water) keeps explanations 1, 2

    """)
}

test "asks about something that would make one of the explanations predict an absent sign" {
  scouring = """
    may assume: sulfate, worms
    sulfate -> scours, thin
    worms -> scours, thin
    sulfate and heat -> blindness
    ask heat: Has it been hot?
    """
  report = report_on("seen: scours\nabsent: blindness", scouring)
  expect not report.contains("Nothing that's left to ask separates these")
  expect report.contains("Yes (known: heat) rules out explanation 1\n")
}

test "lists a circumstance that would rule an explanation out, unless the case rules it out" {
  breath = """
    may assume: sulfate
    sulfate -> scours
    sulfate and hot weather -> foul breath
    wild garlic -> foul breath
    """
  expect report_on("seen: scours\nabsent: foul breath", breath) == """
    Seen: scours
    Confirmed absent: foul breath

    1. Assume sulfate
       line 2: sulfate -> scours

    Unknown and not assumable, so left out (if true, add as known):
     - hot weather

    Found 1 explanation. The search was complete: these rules give no other.

    No next question: nothing that's left to ask would test what was found.

    """
}

test "circumstances are listed in the order of the rules, whatever the reason for each" {
  seasons = """
    may assume: algae, lice
    hard frost -> ice
    algae -> scours
    algae and heat -> scours
    lice and shade -> itching
    algae and wind -> itching
    never together: algae, ice
    """
  expect report_on("seen: scours\nabsent: itching\nunsure: wind", seasons)
    .contains("as known):\n - hard frost\n - heat\n - wind\n\n")
}

test "what a circumstance opens is wrapped under its label, and is within the limit" {
  long = """
    may assume: drought-stressed forage, high-sulfate water, lead in reach, grubs
    drought-stressed forage and high-sulfate water and lead in reach and heat -> fits
    high-sulfate water and lead in reach and grubs and heat -> fits
    drought-stressed forage and high-sulfate water and lead in reach and grubs and frost -> fits
    """
  expect report_on("seen: fits", long).contains("""
    as known):
     - heat
       If true, explained by: drought-stressed forage and high-sulfate water and
                              lead in reach (first of 2)
     - frost


    """)
}

test "circumstances are tried one at a time" {
  both = "heat and drought -> panting"
  expect report_on("seen: panting", both).contains(" - heat\n - drought\n\n")
  expect report_on("seen: panting\nknown: heat", both)
    .contains("as known):\n - drought\n   If true, explained by: that alone\n\n")
}

const lameness_rules = """
  may assume: fescue, ergot, worms
  fescue and ergot and hard frost -> lameness
  worms and wet ground -> lameness
  ergot and rye pasture -> lameness
  stony track -> lameness
  ask hard frost: Has there been a hard frost?
  ask rye pasture: Are they on rye?
  """

const lameness_findings = """
  Unknown and not assumable, so left out (if true, add as known):
   - hard frost: Has there been a hard frost?
     If true, explained by: fescue and ergot
   - wet ground
     If true, explained by: worms
   - rye pasture: Are they on rye?
     If true, explained by: ergot
   - stony track
     If true, explained by: that alone

  Nothing that can be assumed here accounts for: lameness
  If something needs no explanation, list it as known instead of seen.

  Found no explanation. The search was complete: these rules give no other.
  """

test "asks about the circumstance that opens the smallest explanation, even with no ask line" {
  expect report_on("seen: lameness", lameness_rules) == """
    Seen: lameness

    {lameness_findings}

    Next question: Is there any sign of stony track?
       Yes (known: stony track) opens a new explanation
       No (absent: stony track) opens none

    """
}

test "an unsure circumstance isn't asked about, and an ask line settles a tie" {
  expect report_on("seen: lameness\nunsure: stony track", lameness_rules) == """
    Seen: lameness
    Unsure: stony track

    {lameness_findings}

    Next question: Are they on rye?
       Yes (known: rye pasture) opens a new explanation
       No (absent: rye pasture) opens none

    """
}

test "a hidden circumstance isn't asked about, and none opens more assumptions than were found" {
  hooves = """
    may assume: foot rot, fescue, ergot, worms
    foot rot -> lameness
    fescue and ergot and hard frost -> lameness
    ergot and weak hooves -> lameness
    worms and wet ground -> lameness
    hidden: weak hooves
    """
  expect report_on("seen: lameness", hooves) == """
    Seen: lameness

    1. Assume foot rot
       line 2: foot rot -> lameness

    Unknown and not assumable, so left out (if true, add as known):
     - hard frost
     - weak hooves
       If true, explained by: ergot
     - wet ground
       If true, explained by: worms

    Found 1 explanation. The search was complete: these rules give no other.

    Next question: Is there any sign of wet ground?
       Yes (known: wet ground) opens a new explanation
       No (absent: wet ground) opens none

    """
}

test "only ordinary rules rule a cause out, but a sometimes rule gives a sign a possible cause" {
  blocked = "may assume: lead\nsometimes: lead -> brain damage\nbrain damage -> blindness, fits"
  report = report_on(
    "seen: blindness\nabsent: {each("fits", "brain damage")}\nknown: {each("", "lead")}",
    blocked,
  )
  expect report.contains("Each sign has a possible cause, but")
  expect not report.contains("Ruled out") and not report.contains("contradicts")
}

test "what only the course that's shown has is listed as possible, and not as predicted" {
  two_ways = """
    may assume: lead
    sometimes: lead -> brain damage, eye damage
    brain damage -> blindness, fits, dullness
    eye damage -> blindness, dullness
    """
  expect report_on("seen: blindness", two_ways).contains("""
    1. Assume lead
       line 2 (sometimes): lead -> brain damage
       line 3: brain damage -> blindness
       Also predicts, unconfirmed: dullness
       May also give: brain damage, eye damage, fits

    """)
}

test "a longer chain of ordinary rules is shown in place of a sometimes rule" {
  both = "may assume: lead\nsometimes: lead -> blindness\nlead -> polio\npolio -> blindness"
  expect report_on("seen: blindness", both)
    .contains("Assume lead\n   line 3: lead -> polio\n   line 4: polio -> blindness\n")
}

test "an answer doesn't just say none if its explanations aren't shown" {
  expect report_on("seen: blindness\nknown: heat", show: 1) == """
    Seen: blindness
    Known: heat

    1. Assume lead
       line 2: lead -> brain damage
       line 4: brain damage -> blindness
       Also predicts, unconfirmed: brain damage, bellowing, staggering

    Not shown: 1 more. To see them, use --show 2.

    Found 2 explanations. The search was complete: these rules give no other.

    Next question: Is there any sign of bellowing?
       Yes (seen: bellowing) keeps explanation 1
       No (absent: bellowing) keeps none of those shown (and 1 not shown)

    """
}

test "an answer that keeps no explanation at all still says none when some aren't shown" {
  expect report_on("seen: blindness\nknown: heat\nunsure: bellowing", show: 1).ends_with("""
    Nothing that's left to ask separates these, but one question tests them all.
    Next question: Is there any sign of staggering?
       Yes (seen: staggering) keeps explanation 1 (and 1 not shown)
       No (absent: staggering) keeps none

    """)
}

test "a circumstance is listed and asked about, though what it would rule out isn't shown" {
  watered = """
    may assume: lead, algae
    lead -> staggering
    algae -> staggering
    algae and wind -> scum
    ask wind: Has it been windy?
    """
  report = report_on("seen: staggering\nabsent: scum", watered, 1)
  expect report.contains("as known):\n - wind: Has it been windy?\n")
  expect report.contains("   Yes (known: wind) rules out none of those shown (and 1 not shown)\n")
}

test "counts of what isn't shown have no commas, and wrap with their answer" {
  causes = List.filled_by(100, n => "may assume: c{n}\nc{n} -> s{n % 2}, fever\n")
  expect report_on("seen: s0, s1", causes.join(""), 9).ends_with("""

    Not shown: 2491 more. To see them, use --show 2500.

    Found 2,500 explanations. The search was complete: these rules give no other.

    Nothing that's left to ask separates these, but one question tests them all.
    Next question: Is there any sign of fever?
       Yes (seen: fever) keeps explanations 1, 2, 3, 4, 5, 6, 7, 8, 9 (and 2491 not
           shown)
       No (absent: fever) keeps none

    """)
}
