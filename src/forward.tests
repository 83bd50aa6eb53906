import ./worlds { SmallFact, SmallRule, consequences, fact_count, rule, sometimes, theory_of }

fn predicted(rules: [SmallRule], given: [Fact]) -> List<Fact> {
  predict(theory_of(rules), given).steps.map(step => step.fact)
}

expect predicted([rule(1, 2), rule(0, 1)], [0]) == [0, 1, 2]
expect predicted([rule(0, 2, other_cause: 1)], [0]) == [0]
expect predicted([rule(0, 2, other_cause: 1)], [1, 0, 1]) == [1, 0, 2]

test "a rule needs every one of its causes, however many it has" {
  causes = List.filled_by(each(1..=4), _ => Fact(each(0..4)))
  given = [0, 1, 2, 3].filter(_ => each(false, true)).map(fact => Fact(fact))
  var theory = theory_of([])
  theory.add_rule(Rule { causes, effect: 4, line: 1 })
  expect predict(theory, given).holds[4] == causes.all(cause => given.has(cause))
}

test "a barred fact isn't given, and the rule that would have given it is named" {
  prediction = predict(theory_of([rule(0, 3), rule(0, 1), rule(1, 2)]), [0], barred: [false, true])
  expect prediction.steps.map(step => step.fact) == [0, 3] and prediction.blocked == 1
}

test "a cycle can't start itself" {
  cycle = [rule(0, 1), rule(1, 0)]
  expect predicted(cycle, []).is_empty()
  expect predicted(cycle, [1]) == [1, 0]
}

test "a sometimes rule only gives the effects that it's told to, and they set off other rules" {
  theory = theory_of([sometimes(0, 1), rule(1, 2)])
  expect predict(theory, [0]).steps.map(step => step.fact) == [0]
  expect predict(theory, [0], [false, true]).steps.map(step => step.fact) == [0, 1, 2]
  expect predict(theory, [], [false, true]).steps.is_empty()
}

test "predicts what the slow model does" (
  rules: List<SmallRule>,
  start: List<SmallFact>,
  gives: [Bool; fact_count],
) {
  given = start.map(fact => Fact(fact))
  prediction = predict(theory_of(rules), given, gives)
  expected = consequences(rules.filter(rule => not rule.is_sometimes or gives[rule.effect]), given)
  for fact in 0..fact_count { expect prediction.holds[fact] == expected.has(fact) }
  expect prediction.steps.map(step => step.fact).sorted() == expected.keys().sorted()
}

test "the rules behind a fact reach it in order, with none to spare" (
  rules: List<SmallRule>,
  start: List<SmallFact>,
  goal: SmallFact,
) {
  given = start.map(fact => Fact(fact))
  theory = theory_of(rules)
  chain = predict(theory, given, [true; fact_count]).rules_behind(theory, [goal])
  var reached = Set.of(given)
  for link in chain {
    expect link.causes.all(cause => reached.has(cause))
    expect link.effect == goal or chain.any(other => other.causes.has(link.effect))
    expect reached.add(link.effect)
  }

  expect reached.has(goal) == consequences(rules, given).has(goal)
}
