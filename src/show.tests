// Reports that --show has shortened.
import server/scenarios { CommandResult, run_command }
import ./main { expect_result, staggering_rules, with_sample_files }

test "--show prints the first explanations, and counts the others" with scenarios {
  stdout = """
    Seen: staggering

    1. Assume lead
       line 2: lead -> staggering
       Also predicts, unconfirmed: scours

    2. Assume algae
       line 3: algae -> staggering

    Not shown: 2 more. To see them, use --show 4.

    Found 4 explanations. The search was complete: these rules give no other.

    Next question: Is there any sign of scours?
       Yes (seen: scours) keeps explanation 1 (and 1 not shown)
       No (absent: scours) keeps explanation 2 (and 1 not shown)

    """
  expect_result(staggering_rules, "--seen staggering --show 2", CommandResult { stdout })
}

test "an answer whose explanations are all shown has no count" with scenarios {
  stdout = """
    Seen: staggering

    1. Assume lead
       line 2: lead -> staggering
       Also predicts, unconfirmed: scours

    2. Assume algae
       line 3: algae -> staggering

    3. Assume sulfate
       line 4: sulfate -> staggering
       Also predicts, unconfirmed: scours

    Not shown: 1 more. To see them, use --show 4.

    Found 4 explanations. The search was complete: these rules give no other.

    Next question: Is there any sign of scours?
       Yes (seen: scours) keeps explanations 1, 3
       No (absent: scours) keeps explanation 2 (and 1 not shown)

    """
  expect_result(staggering_rules, "--seen staggering --show 3", CommandResult { stdout })
}

test "showing as many explanations as there are gives the full report" with scenarios {
  stdout = """
    Seen: staggering

    1. Assume lead
       line 2: lead -> staggering
       Also predicts, unconfirmed: scours

    2. Assume algae
       line 3: algae -> staggering

    3. Assume sulfate
       line 4: sulfate -> staggering
       Also predicts, unconfirmed: scours

    4. Assume nitrate
       line 5: nitrate -> staggering

    Found 4 explanations. The search was complete: these rules give no other.

    Next question: Is there any sign of scours?
       Yes (seen: scours) keeps explanations 1, 3
       No (absent: scours) keeps explanations 2, 4

    """
  expect_result(staggering_rules, "--seen staggering --show 4", CommandResult { stdout })
}

test "--show may be far more than there are" with scenarios {
  with_sample_files(() => {
    expect run_command("explain rules case --show {Int.max_value()}")
      == run_command("explain rules case")
  })
}

test "--show changes nothing if there's no explanation" with scenarios {
  herd = """
    may assume: lead
    lead -> staggering, scours
    """
  stdout = """
    Seen: staggering
    Confirmed absent: scours

    Ruled out:
     - lead: predicts scours, which is confirmed absent (line 2)

    Nothing that can be assumed here accounts for: staggering
    If something needs no explanation, list it as known instead of seen.

    Found no explanation. The search was complete: these rules give no other.

    """
  expect_result(herd, "--seen staggering --absent scours --show 1", CommandResult {
    exit_code: 1,
    stdout,
  })
}

test "the count of what isn't shown comes before what's ruled out" with scenarios {
  herd = """
    may assume: pinkeye, algae, nitrate, lush grass, lead
    pinkeye -> blindness
    algae -> staggering
    nitrate -> staggering
    lush grass -> staggering, twitching
    lead -> blindness, staggering
    """
  stdout = """
    Seen: blindness, staggering
    Confirmed absent: twitching

    1. Assume lead
       line 6: lead -> blindness, staggering

    Not shown: 2 more. To see them, use --show 3.

    Ruled out:
     - lush grass: predicts twitching, which is confirmed absent (line 5)

    Found 3 explanations. The search was complete: these rules give no other.

    No next question: nothing that's left to ask would test what was found.

    """
  expect_result(herd, "--seen 'blindness, staggering' --absent twitching --show 1", CommandResult {
    stdout,
  })
}

test "an explanation that isn't shown may be counted by both answers" with scenarios {
  herd = """
    may assume: lead, algae, sulfate, nitrate, salt
    lead -> staggering, scours
    algae -> staggering
    sometimes: sulfate -> staggering, scours
    sometimes: nitrate -> staggering, scours
    salt -> staggering
    """
  stdout = """
    Seen: staggering

    1. Assume lead
       line 2: lead -> staggering
       Also predicts, unconfirmed: scours

    2. Assume algae
       line 3: algae -> staggering

    3. Assume sulfate
       line 4 (sometimes): sulfate -> staggering
       May also give: scours

    Not shown: 2 more. To see them, use --show 5.

    Found 5 explanations. The search was complete: these rules give no other.

    Next question: Is there any sign of scours?
       Yes (seen: scours) keeps explanations 1, 3 (and 1 not shown)
       No (absent: scours) keeps explanations 2, 3 (and 2 not shown)

    """
  expect_result(herd, "--seen staggering --show 3", CommandResult { stdout })
}

test "a yes that rules explanations out counts those that aren't shown" with scenarios {
  herd = """
    may assume: lead, algae, pond salt, nitrate
    lead -> staggering
    algae -> staggering
    pond salt -> staggering
    nitrate -> staggering
    never together: algae, well water
    never together: pond salt, well water
    ask well water: Do they drink only from the well?
    """
  stdout = """
    Seen: staggering

    1. Assume lead
       line 2: lead -> staggering

    2. Assume algae
       line 3: algae -> staggering

    Not shown: 2 more. To see them, use --show 4.

    Unknown and not assumable, so left out (if true, add as known):
     - well water: Do they drink only from the well?

    Found 4 explanations. The search was complete: these rules give no other.

    Next question: Do they drink only from the well?
       Yes (known: well water) rules out explanation 2 (and 1 not shown)
       No (absent: well water) keeps explanations 1, 2 (and 2 not shown)

    """
  expect_result(herd, "--seen staggering --show 2", CommandResult { stdout })
}

test "an answer may keep only explanations that aren't shown" with scenarios {
  herd = """
    may assume: lead, algae, salt
    lead -> fits, bellowing
    algae -> fits
    salt -> fits
    never together: algae, well water
    """
  stdout = """
    Seen: fits
    Known: well water

    1. Assume lead
       line 2: lead -> fits
       Also predicts, unconfirmed: bellowing

    Not shown: 1 more. To see them, use --show 2.

    Ruled out:
     - algae: algae and well water can't occur together (line 5)

    Found 2 explanations. The search was complete: these rules give no other.

    Next question: Is there any sign of bellowing?
       Yes (seen: bellowing) keeps explanation 1
       No (absent: bellowing) keeps none of those shown (and 1 not shown)

    """
  expect_result(herd, "--seen fits --known 'well water' --show 1", CommandResult { stdout })
}

test "--show is in the help" with scenarios {
  with_sample_files(() => {
    expect run_command("explain --help").stdout.contains("--show N")
  })
}
