// Runs the examples that README.md gives.
import server/scenarios { run_command }
import ./main { with_files }

const cattle_rules: [u8] = embed "../examples/cattle.rules"
const lone_pine: [u8] = embed "../examples/lone-pine.case"

fn with_examples(scene: fn()) {
  with_files([("rules", cattle_rules), ("case", lone_pine)], scene)
}

test "answering the questions narrows the README's example to one explanation" with scenarios {
  with_examples(() => {
    first = run_command("explain rules case").stdout
    expect first.contains("Found 3 explanations.") and first.contains("(absent: lead in reach)")
    second = run_command("explain rules case --absent 'lead in reach'").stdout
    expect second.contains("Found 2 explanations.") and second.contains("(seen: scours)")
    third = run_command("explain rules case --absent 'lead in reach' --seen scours").stdout
    expect third.contains("Found 1 explanation.") and third.contains("Assume high-sulfate water\n")
  })
}

test "the README's example of --show leaves out the last explanations" with scenarios {
  with_examples(() => {
    two = run_command("explain rules case --show 2").stdout
    expect two.contains("\n\nNot shown: 1 more. To see them, use --show 3.\n\n")
    expect two.ends_with("(absent: lead in reach) keeps explanation 2 (and 1 not shown)\n")
    expect run_command("explain rules case --show 1").stdout
      .ends_with("(absent: lead in reach) keeps none of those shown (and 2 not shown)\n")
  })
}

test "the README's rules don't rule out lead before there are deaths" with scenarios {
  with_examples(() => {
    expect run_command("explain rules case").stdout.contains("   May also give: sudden deaths\n")
    expect run_command("explain rules case --seen bellowing --absent 'sudden deaths'").stdout
      .contains("\n1. Assume lead in reach\n")
  })
}

test "the README's rules show what hot weather would open or rule out" with scenarios {
  with_examples(() => {
    opens = run_command(
      "explain rules --seen 'blindness, staggering, scours' --absent 'lead in reach, weeping eyes'"
    ).stdout
    expect opens.contains(" - hot weather\n   If true, explained by: high-sulfate water\n")
    expect opens.contains("Next question: Is there any sign of hot weather?\n")
    expect run_command("explain rules --seen scours --absent 'rotten-egg breath'").stdout
      .contains("as known):\n - hot weather\n\n")
  })
}
