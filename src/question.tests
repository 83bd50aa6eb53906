import ./worlds { SmallRule, World, fact_count, random_world, rule, sometimes }

fn question_for(world: World, observable: [Fact]) -> Fact? {
  theory = world.theory()
  next_question(Courses(theory, world.evidence), world.explanations(), observable)
}

// Four causes of sign 4. One of them predicts 5, two predict 6, and all predict 7.
fn ask(evidence: Evidence, observable: [Fact]) -> Fact? {
  world = World {
    rules: [rule(0, 4), rule(1, 4), rule(2, 4), rule(3, 4)]
      + [rule(0, 5), rule(0, 6), rule(1, 6), rule(4, 7)],
    assumable: [0, 1, 2, 3],
    evidence,
  }

  question_for(world, observable)
}

expect ask(Evidence { seen: [4] }, [7, 5, 6]) == 6
expect ask(Evidence { seen: [4], unsure: [6] }, [7, 5, 6]) == 5
expect ask(Evidence { seen: [4], unsure: [5, 6] }, [7, 5, 6]) == 7
expect ask(Evidence { seen: [4] }, [4]) is none

test "a tie goes to the observation that's listed first" {
  expect ask(Evidence { seen: [4] }, [5, 3]) == 5
  expect ask(Evidence { seen: [4] }, [3, 5]) == 3
}

// Answers the question each way, explains the case again, and counts the explanations that are
// left.
fn left_after_worse_answer(world: World, fact: Fact) -> Int {
  before = world.explanations()
  var yes = copy world, no = copy world
  yes.evidence.seen.push(fact)
  no.evidence.absent.push(fact)
  max(
    yes.explanations().count(set => before.has(set)),
    no.explanations().count(set => before.has(set)),
  )
}

test "no other question leaves fewer explanations standing" (seed: u64) {
  world = random_world(seed)
  evidence = world.evidence
  answered = evidence.seen + evidence.absent + evidence.known + evidence.unsure
  all_facts = List.filled_by(fact_count, fact => Fact(fact))
  explanations = world.explanations()
  chosen = question_for(world, all_facts)
  if chosen is some(fact) { expect not answered.has(fact) }

  left = if chosen is some(fact) { left_after_worse_answer(world, fact) } else { explanations.size }
  for other in all_facts {
    if not answered.has(other) { expect left <= left_after_worse_answer(world, other) }
  }
}

// For each answer that the case allows, counts the explanations that it contradicts.
fn refuted(world: World, fact: Fact) -> List<Int> {
  var yes = copy world, no = copy world
  yes.evidence.known.push(fact)
  no.evidence.absent.push(fact)
  possible = [yes, no].filter(answered => answered.allows(world.evidence.seen))
  possible.map(answered => Int(world.explanations().count(set => not answered.allows(set))))
}

fn expect_no_question_is_overlooked(world: World) {
  evidence = world.evidence
  answered = evidence.seen + evidence.absent + evidence.known + evidence.unsure
  explanations = world.explanations()

  // Each question is withdrawn in turn, which leaves ever poorer ones.
  var left = List.filled_by(fact_count, fact => Fact(fact)).filter(fact => not answered.has(fact))
  while question_for(world, left) is some(chosen) {
    (by_chosen, by_any) = (refuted(world, chosen), left.flat_map(fact => refuted(world, fact)))
    expect by_chosen.any(count => 0 < count < explanations.size)
      == by_any.any(count => 0 < count < explanations.size)
    expect by_chosen.any(count => count > 0) == by_any.any(count => count > 0)
    left.retain(fact => fact != chosen)
  }

  expect left.all(fact => refuted(world, fact).sum() == 0)
}

test "if some answer could tell explanations apart, or refute any, the chosen question's can" (
  seed: u64,
) {
  expect_no_question_is_overlooked(random_world(seed))
}

test "a question separates the explanations if a yes refutes some, and a no refutes the rest" {
  expect_no_question_is_overlooked(
    random_world(each(u64(14738604985835), u64(8421019727186181971)))
  )
}

// Four causes of sign 4, with some more rules.
fn ask_with(rules: [SmallRule]) -> Fact? {
  world = World {
    rules: [rule(0, 4), rule(1, 4), rule(2, 4), rule(3, 4)] + rules,
    assumable: [0, 1, 2, 3],
    evidence: Evidence { seen: [4] },
  }

  question_for(world, [5, 6, 7])
}

test "if the worse answers tie, the better ones decide" {
  expect ask_with([rule(0, 5), sometimes(1, 5), rule(0, 6)]) == 6
}

test "a question that helps either way beats one that only a yes would halve" {
  expect ask_with([sometimes(0, 5), sometimes(1, 5), rule(0, 6)]) == 6
}

test "a sign that they may all give is only asked about if some have to" {
  expect ask_with([sometimes(4, 5)]) is none
  expect ask_with([sometimes(4, 5), rule(4, 7)]) == 7
  expect ask_with([sometimes(4, 6), rule(0, 6), rule(1, 6), sometimes(0, 5)]) == 6
}
