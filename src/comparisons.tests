// Runs generated calls through the whole command, and compares each report with the slow model in
// calls.tests, and with the reports on related calls.
import random
import server/scenarios { run_command }
import ./calls { Call, circumstantial_call, paragraphs, random_call, uncertain_call, unwrapped }
import ./main { refusal, with_files }

// Gives the case in a file and then as options, and returns the report.
fn expect_same_as_model(call: Call) -> Text {
  scenarios.write_file("rules", call.rule_file())
  scenarios.write_file("case", call.case_file())
  result = run_command("explain rules case --limit {call.limit}")
  expect run_command("explain rules {call.case_options()} --limit {call.limit}") == result

  if call.world.evidence.seen.is_empty() {
    expect result
      == refusal("nothing to explain: give a case file with a \"seen:\" line, or use --seen")
  } else {
    call.expect_report(result.stdout)
    expect result.exit_code == if call.explanations().is_empty() { 1 } else { 0 }
    expect result.stderr == ""
  }

  result.stdout
}

// Checks that a sample is varied enough. Each kind is a phrase that some report has to have.
fn expect_every_kind(reports: [Text], kinds: [Str]) {
  for kind in kinds { expect reports.any(report => report.contains(kind)) }
}

// Returns what each of the report's explanations assumes.
fn assumptions_in(report: Str) -> List<Text> {
  paragraphs(report).filter_map(paragraph => {
    rest = try paragraph.cut_text(". Assume ").1
    Text(rest.cut_text(" line ").0.cut_text(" Also ").0.cut_text(" May ").0)
  })
}

// Adds each circumstance that the report says would explain something, and runs the command again.
fn expect_promises_are_kept(call: Call, report: Str) {
  for item in report.split_text("\n\n").list().flat_map(text => text.split_text("\n - ").list()) {
    (label, some(promise)) = unwrapped(item).cut_text(" If true, explained by: ") else continue
    assumed = promise.cut_text(" (first of").0.replace("that alone", "nothing beyond what's known")
    options = call.knowing(calls.fact_named(label.cut(':').0)).case_options()
    answer = run_command("explain rules {options} --limit {call.limit}")
    expect answer.exit_code == 0 and assumptions_in(answer.stdout).has(assumed)
  }
}

// Gives each answer to the report's question, and runs the command again.
fn expect_kept_as_told(call: Call, report: Str) {
  for answer in unwrapped(report).replace(" No (", " Yes (").split_text(" Yes (") {
    (line, some(numbers)) = answer.cut_text(") keeps explanation") else continue
    later = run_command("explain rules - --limit {call.limit}", input: call.case_file() + line)
    for number in numbers.trim_chars(ascii_set("s ")).split_text(", ") {
      index = (number.to_int() else panic("{number} isn't a number")) - 1
      expect assumptions_in(later.stdout).has(assumptions_in(report)[index])
    }
  }
}

// Tries each --show from 1 to one more than there are explanations, and returns the reports.
fn expect_first_are_shown(call: Call) -> List<Text> {
  if call.world.evidence.seen.is_empty() { return [] }  // This is refused, so it has no report.

  scenarios.write_file("rules", call.rule_file())
  command = "explain rules {call.case_options()} --limit {call.limit}"
  full = run_command(command)
  total = call.explanations().size
  List.filled_by(total + 1, index => {
    show = index + 1
    short = run_command("{command} --show {show}")
    Call { ..call, show }.expect_report(short.stdout)
    if show >= total {
      expect short == full
    } else {
      expect short.exit_code == full.exit_code and short.stderr == ""
      expect full.stdout.starts_with("{short.stdout.cut_text("Not shown: ").0}{show + 1}. Assume ")
    }

    short.stdout
  })
}

// Puts an apostrophe before each "l", which most of a call's names have, and none of its headings.
fn with_apostrophes(text: Str, kinds: [Str], edit rng: random.Rng) -> Text {
  parts = text.split('l').list()
  parts[0] + parts[1..].map(part => "{kinds[rng.below(kinds.size)]}l{part}").join("")
}

test "the whole report agrees with the model" (seed: u64) with scenarios {
  with_files([], () => { _ = expect_same_as_model(random_call(seed)) })
}

test "the report agrees with the model on a fixed sample, which has reports of every kind"
    with scenarios {
  set_time_limit(120s)
  with_files([], () => {
    reports = List.filled_by(1000, seed => expect_same_as_model(random_call(u64(seed))))
    expect_every_kind(reports, [
      "\n5. Assume",
      "Assume nothing",
      "2 explanations within the size limit",
      "no explanation within the size limit",
      "contradicts the rules",
      "which is confirmed absent (lines",
      "can't occur together (line",
      "Unknown and not assumable",
      "Each sign has a possible cause",
      "Nothing that can be assumed",
      "No next question",
      "one question tests them all",
      "Next question: What of",
      "Next question: Is there",
      "Yes (known: ",
      ") rules out explanation",
    ])
  })
}

test "the report agrees with the model when much depends on circumstances" (seed: u64)
    with scenarios {
  with_files([], () => { _ = expect_same_as_model(circumstantial_call(seed)) })
}

test "what a circumstance would explain is listed once it's known, in a sample of every kind"
    with scenarios {
  set_time_limit(120s)
  with_files([], () => {
    reports = List.filled_by(500, seed => {
      call = circumstantial_call(u64(seed))
      report = expect_same_as_model(call)
      expect_promises_are_kept(call, report)
      report
    })

    expect_every_kind(reports, [
      "explained by: that alone",
      "explained by: lead in reach and",
      "(first of 2)",
      "opens none",
    ])
  })
}

test "the report agrees with the model when rules only sometimes apply" (seed: u64) with scenarios {
  with_files([], () => { _ = expect_same_as_model(uncertain_call(seed)) })
}

test "what an answer keeps is still listed once it's given, in a sample with sometimes rules"
    with scenarios {
  set_time_limit(120s)
  with_files([], () => {
    reports = List.filled_by(1000, seed => {
      call = uncertain_call(u64(seed))
      report = expect_same_as_model(call)
      expect_kept_as_told(call, report)
      expect_promises_are_kept(call, report)
      report
    })

    expect_every_kind(reports, [
      "(sometimes)",
      "May also give",
      "Ruled out",
      "Each sign has a possible cause",
      "If true, explained by",
      ") rules out explanation",
      "one question tests them all",
      "opens none",
      "No next question",
    ])
  })
}

test "a shortened report agrees with the model, and begins as the full one does" (seed: u64)
    with scenarios {
  with_files([], () => {
    for call in [random_call(seed), circumstantial_call(seed), uncertain_call(seed)] {
      _ = expect_first_are_shown(call)
    }
  })
}

test "shortened reports agree with the model on a fixed sample, which has answers of every kind"
    with scenarios {
  set_time_limit(120s)
  with_files([], () => {
    shortened = List
      .filled_by(1000, seed => u64(seed))
      .flat_map(
        seed => expect_first_are_shown(random_call(seed))
          + expect_first_are_shown(uncertain_call(seed))
      )
      .filter(report => report.contains("Not shown: "))
    expect_every_kind(shortened, [
      "Not shown: 3 more",
      "cut the search short",
      "Ruled out",
      "Unknown and not assumable",
      "keeps explanations 1, 2 (and",
      "keeps none of those shown",
      "keeps none\n",
      ") rules out ",
      "No next question",
    ])
  })
}

test "which apostrophes are typed changes only how the names are spelled" (seed: u64)
    with scenarios {
  call = uncertain_call(seed)
  with_files([], () => {
    var rng = random.new(seed), answers = List<Text>()
    for kinds in [["'", "'", "'"], ["'", "’", "‘"]] {
      scenarios.write_file("rules", with_apostrophes(call.rule_file(), kinds, edit rng))
      scenarios.write_file("case", with_apostrophes(call.case_file(), kinds, edit rng))
      results = [run_command("explain rules case"), run_command("names rules")]
      printed = results.map(result => "{result.exit_code}{result.stdout}{result.stderr}").join("")
      answers.push(printed.replace("’", "'").replace("‘", "'"))
    }

    expect answers[1] == answers[0]
  })
}
