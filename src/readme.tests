// Runs the examples that README.md gives.
import server/scenarios { CommandResult, run_command }
import ./main { explain, with_files }

const cattle_rules: [u8] = embed "../examples/cattle.rules"
const lone_pine: [u8] = embed "../examples/lone-pine.case"

fn with_examples(scene: fn()) {
  with_files([("rules", cattle_rules), ("case", lone_pine)], scene)
}

test "the README's first call prints the report that it shows" with scenarios {
  stdout = """
    Seen: blindness, staggering
    Confirmed absent: weeping eyes, twitching
    Known: hot weather, well water only

    1. Assume lead in reach
       line 7: lead in reach -> brain damage
       line 13: brain damage -> blindness, staggering
       Also predicts, unconfirmed: brain damage, bellowing
       May also give: sudden deaths

    2. Assume high-sulfate water
       line 10: high-sulfate water and hot weather -> brain damage
       line 13: brain damage -> blindness, staggering
       Also predicts, unconfirmed: brain damage, rotten-egg breath, scours

    3. Assume water ran out
       line 12: water ran out and hot weather -> brain damage
       line 13: brain damage -> blindness, staggering
       Also predicts, unconfirmed: brain damage, sunken eyes

    Ruled out:
     - lush spring grass: predicts twitching, which is confirmed absent (lines 14,
       15)
     - algae bloom: algae bloom and well water only can't occur together (line 25)
     - pinkeye: predicts weeping eyes, which is confirmed absent (line 23)

    Unknown and not assumable, so left out (if true, add as known):
     - sorghum pasture: Are they grazing sorghum or sudan grass?
     - hard frost

    Found 3 explanations. The search was complete: these rules give no other.

    Next question: Can they get at old batteries, paint or a burn pile?
       Yes (seen: lead in reach) keeps explanation 1
       No (absent: lead in reach) keeps explanations 2, 3

    """
  with_examples(() => {
    expect run_command("explain rules case") == CommandResult { stdout }
  })
}

test "answering the questions narrows the README's example to one explanation" with scenarios {
  with_examples(() => {
    first = run_command("explain rules case").stdout
    expect first.contains("Found 3 explanations.") and first.contains("(absent: lead in reach)")
    second = run_command("explain rules case --absent 'lead in reach'").stdout
    expect second.contains("Found 2 explanations.") and second.contains("(seen: scours)")
    third = run_command("explain rules case --absent 'lead in reach' --seen scours").stdout
    expect third.contains("Found 1 explanation.") and third.contains("Assume high-sulfate water\n")
  })
}

test "the README's example of --show leaves out the last explanations" with scenarios {
  with_examples(() => {
    two = run_command("explain rules case --show 2").stdout
    expect two.contains("\n\nNot shown: 1 more. To see them, use --show 3.\n\n")
    expect two.ends_with("(absent: lead in reach) keeps explanation 2 (and 1 not shown)\n")
    expect run_command("explain rules case --show 1").stdout
      .ends_with("(absent: lead in reach) keeps none of those shown (and 2 not shown)\n")
  })
}

test "the README's rules don't rule out lead before there are deaths" with scenarios {
  with_examples(() => {
    expect run_command("explain rules case").stdout.contains("   May also give: sudden deaths\n")
    expect run_command("explain rules case --seen bellowing --absent 'sudden deaths'").stdout
      .contains("\n1. Assume lead in reach\n")
  })
}

test "the README's rules show what hot weather would open or rule out" with scenarios {
  with_examples(() => {
    opens = run_command(
      "explain rules --seen 'blindness, staggering, scours' --absent 'lead in reach, weeping eyes'"
    ).stdout
    expect opens.contains(" - hot weather\n   If true, explained by: high-sulfate water\n")
    expect opens.contains("Next question: Is there any sign of hot weather?\n")
    expect run_command("explain rules --seen scours --absent 'rotten-egg breath'").stdout
      .contains("as known):\n - hot weather\n\n")
  })
}

// The rest are limits that the README warns of.

test "what a circumstance would open beyond the size limit isn't shown" with scenarios {
  herd = "may assume: lead, sulfate\nlead and sulfate and heat -> fits"
  report = explain(herd, "--seen fits --limit 1").stdout
  expect report.contains("as known):\n - heat\n\n") and report.contains("The search was complete")
}

test "two circumstances that cause each other aren't mentioned, but can be known" with scenarios {
  herd = """
    may assume: sulfate
    sulfate and heat -> fits
    sometimes: heat -> drought
    sometimes: drought -> heat
    circumstances:
    """
  unknown = explain(herd, "--seen fits")
  expect unknown.exit_code == 1 and not unknown.stdout.contains(each("heat", "drought"))
  expect explain(herd, "--seen fits --known drought").stdout.contains("1. Assume sulfate\n")
}

test "a second arrow of another kind becomes part of a name" with scenarios {
  name = "brain damage {each("→", "=>")} blindness"
  expect explain("may assume: lead\nlead -> fits, {name}", "--seen fits").stdout
    .contains("Also predicts, unconfirmed: {name}\n")
}
