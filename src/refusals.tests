// Mistakes in the rules, the case or the options, and what the command says about them.
import tasks
import server/scenarios { run_command }
import ./evidence { Evidence }
import ./main {
  explain, refusal, rules, staggering_rules, summer_rules, with_files, with_sample_files,
}
import ./report
import ./rulebook
import ./search
import ./syntax { Mistake }

// Both commands refuse the rules, in one line that begins with `start` and has the advice.
fn expect_rules_refused(herd: Str, start: Str, advice: Str = "", options: Str = "--seen fits") {
  with_files([("herd.rules", herd)], () => {
    for command in ["explain herd.rules {options}", "names herd.rules"] {
      result = run_command(command)
      expect result.exit_code == 2 and result.stdout == "" and result.stderr.lines().size == 1
      expect result.stderr.starts_with("herdwhy: {start}") and result.stderr.contains(advice)
    }
  })
}

test "a mistake is reported with its place" with scenarios {
  with_sample_files(() => {
    expect run_command("explain rules typo") == refusal("typo:2: no rule mentions \"bellow\"")
    expect run_command("explain rules case --absent heat")
      == refusal("--absent: \"heat\" is both known and absent")
    expect run_command("explain case rules").stderr.starts_with("herdwhy: case:1: expected")
    expect run_command("explain x case") == refusal("x: no such file or folder")
    expect run_command("explain binary case") == refusal("binary: save this file as UTF-8 text")
    expect run_command("explain rules --known heat")
      == refusal("nothing to explain: give a case file with a \"seen:\" line, or use --seen")
    expect run_command("explain rules case --limit -1").exit_code == 2
    expect run_command("--help").stdout.contains("usage")
  })
}

test "a sometimes line with no arrow is refused" with scenarios {
  herd = "may assume: lead\nlead -> blindness, sudden deaths\nsometimes: sudden deaths\n"
  expect_rules_refused(herd, "herd.rules:3: expected")
}

test "a misplaced sometimes is refused, and the message shows where it goes" with scenarios {
  line = each(
    "lead -> fits, sometimes deaths",
    "Sometimes lead -> fits",
    "lead -> fits, deaths (sometimes)",
  )

  herd = "may assume: lead, algae\nalgae -> fits, deaths\n{line}\n"
  expect_rules_refused(herd, "herd.rules:3: ", "\"sometimes: CAUSE -> EFFECT\"")
}

test "once circumstances are listed, both commands refuse a misspelled cause or a listed effect"
    with scenarios {
  options = "--seen blindness --absent bellowing"
  expect_rules_refused(
    "circumstances:\nmay assume: lead\nlead -> blindness\nlaed -> bellowing\n",
    "herd.rules:4: \"laed\" isn't listed as a circumstance, but no rule causes it and it can't be "
      + "assumed\n",
    options: options,
  )
  expect_rules_refused(
    "{summer_rules}\ncircumstances: hot weather, scours\n",
    "herd.rules:6: \"scours\" isn't a circumstance, since a rule causes it\n",
    options: options,
  )
}

test "a number after # is refused in the rules, and the message says how to reword it"
    with scenarios {
  line = each("lead -> fits, lame in pen # 3, scours", "ask lead: Is tank # 2 painted?")
  herd = "may assume: lead\n{line}\ncold -> scours\nlead -> fits\n"
  expect_rules_refused(herd, "herd.rules:2: ", "Take out the \"#\"")
}

test "a number after # is refused in a case" with scenarios {
  herd = "may assume: lead, algae\nlead -> fits, scours\nalgae -> fits\ncold -> coughing\n"
  result = explain(herd, "call.case", "seen: fits\nabsent: coughing # 2 herds checked, scours\n")
  expect result.exit_code == 2 and result.stdout == ""
  expect result.stderr.starts_with("herdwhy: call.case:2: ")
}

test "a case is refused if it misspells a name, or has one under two headings" with scenarios {
  herd = "may assume: lead\nlead -> fits, bellowing\n"
  expect explain(herd, "call.case", "seen: fits\nabsent: belowing\n")
    == refusal("call.case:2: no rule mentions \"belowing\"")
  expect explain("may assume: lead\nlead -> fits, scours", "--seen 'fits, scours' --absent Scours")
    == refusal("--absent: \"Scours\" is both seen and absent")
}

test "--show refuses anything but a whole number from 1 up" with scenarios {
  count = each("0", "-1", "1.5", "1,000", "all", "''", "")
  result = explain(staggering_rules, "--seen staggering --show {count}")
  expect result.exit_code == 2 and result.stdout == "" and result.stderr.contains("--show")
}

// Changes one byte of the rules, or truncates them there.
test "damaged rules are refused or used, with no panic or hang" (position: u16, new_byte: u8?) {
  var input = copy rules.bytes
  index = Int(position) % input.size
  if new_byte is some(byte) { input[index] = byte } else { input.truncate(index) }
  _ = tasks.isolated(limits: tasks.Limits { cpu: :total(1s), memory: 1 << 28 }, () => {
    book = rulebook.parse(input.utf8_lossy()) catch Mistake(_) { return 0 }
    evidence = Evidence { seen: book.observable() }
    report.write(book, evidence, search.explain(book.theory, evidence, 2), 2).size
  })
}
