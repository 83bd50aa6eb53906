// Small cases, each with the whole report that the command should print.
import server/scenarios { CommandResult }
import ./main { expect_result, explain, summer_rules }

// What explains the signs, and what else it predicts.

test "a cause isn't ruled out for lack of a sign that it only sometimes gives" with scenarios {
  herd = """
    may assume: lead, pinkeye
    lead -> blindness, bellowing
    sometimes: lead -> sudden deaths, scours
    pinkeye -> blindness, weeping eyes
    """
  stdout = """
    Seen: blindness
    Confirmed absent: sudden deaths

    1. Assume lead
       line 2: lead -> blindness
       Also predicts, unconfirmed: bellowing
       May also give: scours

    2. Assume pinkeye
       line 4: pinkeye -> blindness
       Also predicts, unconfirmed: weeping eyes

    Found 2 explanations. The search was complete: these rules give no other.

    Next question: Is there any sign of bellowing?
       Yes (seen: bellowing) keeps explanation 1
       No (absent: bellowing) keeps explanation 2

    """
  expect_result(herd, "--seen blindness --absent 'sudden deaths'", CommandResult { stdout })
}

test "what follows from a sometimes effect that the signs need is predicted" with scenarios {
  herd = """
    may assume: lead
    sometimes: lead -> brain damage, sudden deaths
    brain damage -> blindness, staggering
    hidden: brain damage
    """
  stdout = """
    Seen: blindness
    Confirmed absent: sudden deaths
    Known: lead

    1. Assume nothing beyond what's known
       line 2 (sometimes): lead -> brain damage
       line 3: brain damage -> blindness
       Also predicts, unconfirmed: brain damage, staggering

    Found 1 explanation. The search was complete: these rules give no other.

    Next question: Is there any sign of staggering?
       Yes (seen: staggering) keeps explanation 1
       No (absent: staggering) keeps none

    """
  expect_result(herd, "--seen blindness --absent 'sudden deaths' --known lead", CommandResult {
    stdout,
  })
}

test "a second cause is needed if the first one's course would give an absent sign" with scenarios {
  herd = """
    may assume: lead, dust
    lead -> bellowing
    sometimes: lead -> brain damage
    brain damage -> blindness, staggering
    dust -> blindness
    """
  stdout = """
    Seen: bellowing, blindness
    Confirmed absent: staggering

    1. Assume lead and dust
       line 2: lead -> bellowing
       line 5: dust -> blindness

    Found 1 explanation. The search was complete: these rules give no other.

    No next question: nothing that's left to ask would test what was found.

    """
  expect_result(herd, "--seen 'bellowing, blindness' --absent staggering", CommandResult { stdout })
}

test "what may also be given is wrapped, and isn't asked about if neither answer would matter"
    with scenarios {
  herd = """
    may assume: acorns
    sometimes: acorns -> scours, constipation, s1, s2, s3, s4, s5, s6, s7, s8, s9, s10, s11, s12, s13, s14, s15, s16, s17, s18, s19, s20, s21, s22, s23, s24, s25, s26, s27, s28, s29, s30, s31, s32, s33, s34, s35, s36, s37, s38
    never together: scours, constipation
    """
  stdout = """
    Seen: scours

    1. Assume acorns
       line 2 (sometimes): acorns -> scours
       May also give: s1, s2, s3, s4, s5, s6, s7, s8, s9, s10, s11, s12, s13, s14,
                      s15, s16, s17, s18, s19, s20, s21, s22, s23, s24, s25, s26,
                      s27, s28, s29, s30, s31, s32, s33, s34, s35, s36, s37, s38

    Found 1 explanation. The search was complete: these rules give no other.

    No next question: nothing that's left to ask would test what was found.

    """
  expect_result(herd, "--seen scours", CommandResult { stdout })
}

// Why nothing was found.

test "signs that need two different courses aren't explained" with scenarios {
  herd = """
    may assume: acorns
    sometimes: acorns -> scours, constipation
    scours -> dirty tails
    constipation -> straining
    never together: scours, constipation
    """
  stdout = """
    Seen: dirty tails, straining

    Each sign has a possible cause, but every set that covers them all predicts
    something absent, or things that can't occur together.

    Found no explanation. The search was complete: these rules give no other.

    """
  expect_result(herd, "--seen 'dirty tails, straining'", CommandResult { exit_code: 1, stdout })
}

test "a case that contradicts the rules has no explanation" with scenarios {
  herd = """
    may assume: lush grass
    lush grass -> scours
    at most one of: lush grass, drought, frost
    """
  stdout = """
    Seen: scours
    Known: drought, frost

    The case contradicts the rules, whatever is assumed:
     - drought and frost can't occur together (line 3)

    Found no explanation. The search was complete: these rules give no other.

    """
  expect_result(herd, "--seen scours --known 'drought, frost'", CommandResult {
    exit_code: 1,
    stdout,
  })
}

// The next question.

test "an explanation may be kept by both answers" with scenarios {
  herd = """
    may assume: foot rot, ergot, stone bruise, fescue
    foot rot -> lameness, fever
    ergot -> lameness
    sometimes: ergot -> cold ears, fever, lameness
    stone bruise -> lameness
    sometimes: fescue and hard frost -> lameness
    circumstances: hard frost
    """
  stdout = """
    Seen: lameness

    1. Assume foot rot
       line 2: foot rot -> lameness
       Also predicts, unconfirmed: fever

    2. Assume ergot
       line 3: ergot -> lameness
       May also give: fever, cold ears

    3. Assume stone bruise
       line 5: stone bruise -> lameness

    Unknown and not assumable, so left out (if true, add as known):
     - hard frost
       If true, explained by: fescue

    Found 3 explanations. The search was complete: these rules give no other.

    Next question: Is there any sign of fever?
       Yes (seen: fever) keeps explanations 1, 2
       No (absent: fever) keeps explanations 2, 3

    """
  expect_result(herd, "--seen lameness", CommandResult { stdout })
}

test "if every worse answer keeps them all, the other answer keeps nearest to half" with scenarios {
  herd = """
    may assume: worms, fluke, coccidia, lush grass
    sometimes: worms -> scours, cough, thin, bottle jaw
    sometimes: fluke -> scours, thin, bottle jaw
    sometimes: coccidia -> scours, thin
    lush grass -> scours
    """
  stdout = """
    Seen: scours

    1. Assume worms
       line 2 (sometimes): worms -> scours
       May also give: cough, thin, bottle jaw

    2. Assume fluke
       line 3 (sometimes): fluke -> scours
       May also give: thin, bottle jaw

    3. Assume coccidia
       line 4 (sometimes): coccidia -> scours
       May also give: thin

    4. Assume lush grass
       line 5: lush grass -> scours

    Found 4 explanations. The search was complete: these rules give no other.

    Next question: Is there any sign of bottle jaw?
       Yes (seen: bottle jaw) keeps explanations 1, 2
       No (absent: bottle jaw) keeps explanations 1, 2, 3, 4

    """
  expect_result(herd, "--seen scours", CommandResult { stdout })
}

test "a hidden effect is predicted, but isn't the question that tests them all" with scenarios {
  herd = """
    may assume: lead, sulfate
    lead -> brain damage
    sulfate -> brain damage
    brain damage -> blindness, staggering
    hidden: brain damage
    """
  stdout = """
    Seen: blindness

    1. Assume lead
       line 2: lead -> brain damage
       line 4: brain damage -> blindness
       Also predicts, unconfirmed: brain damage, staggering

    2. Assume sulfate
       line 3: sulfate -> brain damage
       line 4: brain damage -> blindness
       Also predicts, unconfirmed: brain damage, staggering

    Found 2 explanations. The search was complete: these rules give no other.

    Nothing that's left to ask separates these, but one question tests them all.
    Next question: Is there any sign of staggering?
       Yes (seen: staggering) keeps explanations 1, 2
       No (absent: staggering) keeps none

    """
  expect_result(herd, "--seen blindness", CommandResult { stdout })
}

test "an effect that no explanation gives is asked about, if a yes would rule one out"
    with scenarios {
  herd = """
    may assume: lead, algae
    lead -> fits
    algae -> fits
    frost -> ice
    never together: algae, ice
    """
  stdout = """
    Seen: fits

    1. Assume lead
       line 2: lead -> fits

    2. Assume algae
       line 3: algae -> fits

    Unknown and not assumable, so left out (if true, add as known):
     - frost

    Found 2 explanations. The search was complete: these rules give no other.

    Next question: Is there any sign of ice?
       Yes (seen: ice) rules out explanation 2
       No (absent: ice) keeps explanations 1, 2

    """
  expect_result(herd, "--seen fits", CommandResult { stdout })
}

// Unknown circumstances.

test "says what a circumstance would explain, and keeps a question that tests what was found"
    with scenarios {
  stdout = """
    Seen: blindness, scours

    1. Assume lead and sulfate
       line 2: lead -> blindness
       line 3: sulfate -> scours
       Also predicts, unconfirmed: bellowing

    Unknown and not assumable, so left out (if true, add as known):
     - hot weather
       If true, explained by: sulfate

    Found 1 explanation. The search was complete: these rules give no other.

    Next question: Is there any sign of bellowing?
       Yes (seen: bellowing) keeps explanation 1
       No (absent: bellowing) keeps none

    """
  expect_result(summer_rules, "--seen 'blindness, scours'", CommandResult { stdout })
}

test "asks about a circumstance when nothing was found, and still exits with 1" with scenarios {
  stdout = """
    Seen: blindness
    Confirmed absent: bellowing

    Ruled out:
     - lead: predicts bellowing, which is confirmed absent (line 2)

    Unknown and not assumable, so left out (if true, add as known):
     - hot weather
       If true, explained by: sulfate (first of 2)

    Nothing that can be assumed here accounts for: blindness
    If something needs no explanation, list it as known instead of seen.

    Found no explanation. The search was complete: these rules give no other.

    Next question: Is there any sign of hot weather?
       Yes (known: hot weather) opens a new explanation
       No (absent: hot weather) opens none

    """
  herd = "{summer_rules}\ncircumstances: hot weather\n"
  expect_result(herd, "--seen blindness --absent bellowing", CommandResult { exit_code: 1, stdout })
}

// How the rules and the case are written.

test "comments and questions may still have numbers, and the word sometimes" with scenarios {
  herd = """
    # 3 ranches sometimes call about this
    may assume: lead, algae
    lead -> fits # sometimes worst in pen # 3
    algae -> fits #
    ask lead: Do they sometimes lick tank #2?
    """
  stdout = """
    Seen: fits

    1. Assume lead
       line 3: lead -> fits

    2. Assume algae
       line 4: algae -> fits

    Found 2 explanations. The search was complete: these rules give no other.

    Next question: Do they sometimes lick tank #2?
       Yes (seen: lead) keeps explanation 1
       No (absent: lead) keeps explanation 2

    """
  expect_result(herd, "--seen fits", CommandResult { stdout })
}

test "a sign that's absent rules out its cause, whichever apostrophe it has" with scenarios {
  herd = "may assume: lead\nlead -> fits, won’t eat\ncold -> won't eat\n"
  stdout = """
    Seen: fits
    Confirmed absent: won’t eat

    Ruled out:
     - lead: predicts won’t eat, which is confirmed absent (line 2)

    Nothing that can be assumed here accounts for: fits
    If something needs no explanation, list it as known instead of seen.

    Found no explanation. The search was complete: these rules give no other.

    """
  expect_result(herd, `--seen fits --absent "won't eat"`, CommandResult { exit_code: 1, stdout })
}

test "a name is printed with the apostrophe that the rules first give it" with scenarios {
  herd = """
    lead -> won't eat, can’t stand
    bishop's weed -> won’t eat
    may assume: lead, bishop’s weed
    ask can't stand: Are any down?
    """
  stdout = """
    Seen: won't eat

    1. Assume lead
       line 1: lead -> won't eat
       Also predicts, unconfirmed: can’t stand

    2. Assume bishop's weed
       line 2: bishop's weed -> won't eat

    Found 2 explanations. The search was complete: these rules give no other.

    Next question: Are any down?
       Yes (seen: can’t stand) keeps explanation 1
       No (absent: can’t stand) keeps explanation 2

    """
  expect explain(herd, "call.case", "seen: won‘t eat\n") == CommandResult { stdout }
}
