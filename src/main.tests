// Runs the real main on a simulated machine. The tests here are of its commands, options and
// streams. The helpers also serve the tests in comparisons, readme, refusals, show and
// whole_reports.
import server/scenarios { CommandResult, run_command, start_command }
import ./calls { unwrapped }

pub const rules = """
  may assume: lead, sulfate, grubs
  lead -> brain damage, bellowing
  sulfate and heat -> brain damage
  brain damage -> blindness
  grubs -> lumps
  never together: grubs, frost
  hidden: brain damage
  ask bellowing: Are they bawling?
  """

pub const summer_rules = """
  may assume: lead, sulfate, thirst
  lead -> blindness, bellowing
  sulfate -> scours
  sulfate and hot weather -> blindness
  thirst and hot weather -> blindness
  """

pub const staggering_rules = """
  may assume: lead, algae, sulfate, nitrate
  lead -> staggering, scours
  algae -> staggering
  sulfate -> staggering, scours
  nitrate -> staggering
  """

pub fn with_files(files: [(Str, [u8])], scene: fn()) {
  scenarios.run(main, autostart: false, files: files, scene)
}

pub fn with_sample_files(scene: fn()) {
  files: [(Str, [u8])] = [
    ("rules", rules),
    ("case", "seen: blindness\nknown: heat\n"),
    ("typo", "seen: blindness\nabsent: bellow\n"),
    ("binary", [0xff]),
  ]
  with_files(files, scene)
}

// Runs `explain` on a file herd.rules that has these rules. The options may name call.case.
pub fn explain(herd: Str, options: Str, case_file: Str = "", input: Str = "") -> CommandResult {
  var outcome = CommandResult {}
  with_files([("herd.rules", herd), ("call.case", case_file)], () => {
    outcome = run_command("explain herd.rules {options}", input)
  })

  outcome
}

pub fn expect_result(herd: Str, options: Str, expected: CommandResult) {
  expect explain(herd, options) == expected
}

pub fn refusal(message: Str) -> CommandResult {
  CommandResult { exit_code: 2, stderr: "herdwhy: {message}\n" }
}

test "lists the explanations and the next question" with scenarios {
  expected = """
    Seen: blindness
    Known: heat

    1. Assume lead
       line 2: lead -> brain damage
       line 4: brain damage -> blindness
       Also predicts, unconfirmed: brain damage, bellowing

    2. Assume sulfate
       line 3: sulfate and heat -> brain damage
       line 4: brain damage -> blindness
       Also predicts, unconfirmed: brain damage

    Found 2 explanations. The search was complete: these rules give no other.

    Next question: Are they bawling?
       Yes (seen: bellowing) keeps explanation 1
       No (absent: bellowing) keeps explanation 2

    """
  with_sample_files(() => {
    expect run_command("explain rules case") == CommandResult { stdout: expected }
    expect run_command("explain rules --seen Blindness --known heat").stdout == expected
    expect run_command("explain rules - --known heat", input: "seen: blindness").stdout == expected
  })
}

test "signs from standard input and from an option are explained together" with scenarios {
  herd = """
    may assume: lead, pinkeye, worms
    lead -> blindness, scours
    pinkeye -> blindness
    worms -> scours
    """
  stdout = """
    Seen: blindness, scours

    1. Assume lead
       line 2: lead -> blindness, scours

    Found 1 explanation within the size limit of 1 assumption.
    The size limit cut the search short, so larger explanations may exist.
    To look for them, use --limit 2.

    No next question: nothing that's left to ask would test what was found.

    """
  input = "# By phone\nseen: blindness\nabsent:\n"
  expect explain(herd, "- --seen scours --limit 1", input: input) == CommandResult { stdout }
}

test "says when the limit cut the search short, and exits with 1 if nothing was found"
    with scenarios {
  expected = """
    Seen: blindness, lumps

    Unknown and not assumable, so left out (if true, add as known):
     - heat
     - frost

    Found no explanation within the size limit of 1 assumption.
    The size limit cut the search short, so larger explanations may exist.
    To look for them, use --limit 2.

    """
  with_sample_files(() => {
    expect run_command("explain rules --seen blindness,lumps --limit 1")
      == CommandResult { exit_code: 1, stdout: expected }
    larger = run_command("explain rules --seen blindness --seen lumps --limit 2")
    expect larger.exit_code == 0 and larger.stdout.contains("1. Assume lead and grubs\n")
    expect not larger.stdout.contains("cut")
  })
}

test "says that the search was cut short even when it found several explanations" with scenarios {
  herd = "may assume: a, b, c, d\na -> s\nb -> s\nc and d -> s"
  expect explain(herd, "--seen s --limit 1").stdout.contains("""
    Found 2 explanations within the size limit of 1 assumption.
    The size limit cut the search short, so larger explanations may exist.
    """)
}

test "the limit is 3 unless it's set" with scenarios {
  herd = "may assume: a, b, c, d, e\na and b and c -> s\nb and c and d and e -> s"
  unset = explain(herd, "--seen s")
  expect unset == explain(herd, "--seen s --limit 3")
  expect unset.stdout.contains("Found 1 explanation within the size limit of 3 assumptions.")
}

test "prints every explanation, however many there are" with scenarios {
  causes = List.filled_by(120, index => "may assume: c{index + 1}\nc{index + 1} -> s\n")
  listed = List.filled_by(120, index => {
    "\n{index + 1}. Assume c{index + 1}\n   line {2 * index + 2}: c{index + 1} -> s\n"
  })

  expect explain(causes.join(""), "--seen s").stdout
    .starts_with("Seen: s\n{listed.join("")}\nFound 120 explanations.")
}

test "a question names every explanation that each answer keeps" with scenarios {
  causes = List.filled_by(40, index => {
    "may assume: c{index}\nc{index} -> s, {if index < 20 { "fever" } else { "chills" }}\n"
  })

  numbers = List.filled_by(40, index => "{index + 1}")
  report = explain(causes.join(""), "--seen s").stdout
  expect unwrapped(report).ends_with(
    "Yes (seen: fever) keeps explanations {numbers[..20].join(", ")} "
      + "No (absent: fever) keeps explanations {numbers[20..].join(", ")}"
  )
}

test "an unsure sign isn't asked about again, and is still shown as a prediction" with scenarios {
  with_sample_files(() => {
    report = run_command("explain rules case --unsure bellowing").stdout
    expect report.contains("Unsure: bellowing\n")
    expect report.contains("Also predicts, unconfirmed: brain damage, bellowing\n")
    expect report.contains("Found 2 explanations.") and report.contains("No next question")
    expect run_command("explain rules - --seen blindness --known heat", input: "unsure: bellowing")
      == CommandResult { stdout: report }
  })
}

test "lists the names in the rules" with scenarios {
  expected = """
    May be assumed:
      grubs
      lead
      sulfate

    Effects:
      bellowing
      blindness
      brain damage
      lumps

    Circumstances, which only count if they're known:
      frost
      heat

    """
  with_sample_files(() => {
    expect run_command("names rules") == CommandResult { stdout: expected }
    expect run_command("names case").exit_code == 2
  })
}

test "names are listed as a rule first spells them, without a final period" with scenarios {
  herd = """
    may assume: lead, algae
    Lead and heat -> scours, Blindness
    sometimes: algae -> deaths.
    never together: algae, well water
    """
  stdout = """
    May be assumed:
      algae
      Lead

    Effects:
      Blindness
      deaths
      scours

    Circumstances, which only count if they're known:
      heat
      well water

    """
  with_files([("herd.rules", herd)], () => {
    expect run_command("names herd.rules") == CommandResult { stdout }
  })
}

test "a reader that goes away ends the tool with 141" with scenarios {
  with_sample_files(() => {
    process = start_command("explain rules case")
    process.close_output()
    expect process.wait_for_exit(1m) == 141
  })
}
