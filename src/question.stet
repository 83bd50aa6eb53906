// Chooses the observation that best separates the explanations.
//
// If a fact is then reported as seen, the explanations that predict it still stand. If it's
// confirmed absent, the others do. The best question leaves the fewest after its worse answer.
//
// A fact that none of them predicts can still help, if a yes would rule some out. A no then keeps
// them all, so it comes after any prediction that separates them.
import ./backward
import ./evidence { Evidence, allows_what_is_predicted }
import ./logic { Fact, Theory, all_hold_in, has_its_causes, holds_in, is_subset, obeys }

// `observable` is in order of preference, which settles a tie. If nothing separates the
// explanations, this returns a fact that still puts them all to a test.
pub fn next_question(
  theory: Theory,
  evidence: Evidence,
  explanations: [List<Fact>],
  observable: [Fact],
) -> Fact? {
  proved require evidence.allows_each(theory, explanations)
  claim (result is none) == every fact in observable {
    not is_unasked(evidence, fact)
      or supporters(theory, evidence, explanations, fact)
          + opponents(theory, evidence, explanations, fact)
        == 0
  }

  claim if result is some(chosen) {
    observable.has(chosen) and is_unasked(evidence, chosen) and every other in observable {
      if is_unasked(evidence, other) {
        larger_side(theory, evidence, explanations, chosen)
          <= larger_side(theory, evidence, explanations, other)
      }
    }
  }

  // If any answer could tell the explanations apart, an answer to this question can.
  claim every other in observable {
    if is_unasked(evidence, other) and separates(theory, evidence, explanations, other) {
      result is some(chosen) and separates(theory, evidence, explanations, chosen)
    }
  }

  // What follows from the case by itself tests no assumption, so it's the last resort.
  claim if result is some(chosen)
      and evidence.predicts(theory, evidence.seen, chosen)
      and not separates(theory, evidence, explanations, chosen) {
    every other in observable {
      if is_unasked(evidence, other)
          and supporters(theory, evidence, explanations, other)
              + opponents(theory, evidence, explanations, other)
            > 0 {
        evidence.predicts(theory, evidence.seen, other)
      }
    }
  }

  total = explanations.size
  unasked = observable.filter(fact => not evidence.mentions(fact))
  votes = count_predictions(theory, evidence, explanations)
  disputed = unasked.filter(fact => 0 < votes[fact] < total)
  if not disputed.is_empty() {
    return disputed.min_by(fact => max(votes[fact], total - votes[fact]))
  }

  // What they all predict conflicts with none of them.
  prove every fact in unasked {
    if supporters(theory, evidence, explanations, fact) == total {
      opponents(theory, evidence, explanations, fact) == 0
    }
  } by {
    prove every assumed in explanations { evidence.allows(theory, assumed + [fact]) } by {
      allows_what_is_predicted(evidence, theory, assumed, assumed + [fact])
    }
  }

  vetoes = count_conflicts(theory, evidence, explanations, unasked.filter(fact => votes[fact] == 0))
  is_foregone = evidence.predict(theory, evidence.seen).holds
  unasked
    .filter(fact => votes[fact] > 0 or vetoes[fact] > 0)
    .min_by(fact => (max(vetoes[fact], total - vetoes[fact]), is_foregone[fact], votes[fact] == 0))
}

// Returns the numbers of the explanations that can't stand if the fact holds, counting from 1.
fn ruled_out_by(
  theory: Theory,
  evidence: Evidence,
  explanations: [List<Fact>],
  fact: Fact,
) -> List<Int> {
  claim result.size == explanations.count(assumed => not evidence.allows(theory, assumed + [fact]))
  claim every number in result { 1 <= number <= explanations.size }
  claim every index, assumed in explanations {
    result.has(index + 1) != evidence.allows(theory, assumed + [fact])
  }

  var numbers = List<Int>()
  for index, assumed in explanations {
    holds = evidence.predict(theory, assumed + [fact]).holds
    if evidence.conflict_with(theory, holds) is not none { numbers.push(index + 1) }
  }

  numbers
}

// The numbers of the explanations that each answer keeps, counting from 1.
pub data Split {
  if_seen: List<Int> = [],
  if_absent: List<Int> = [],
  ruled_out: List<Int> = [],  // If none predicts the fact, those that conflict with it.
}

pub fn split(theory: Theory, evidence: Evidence, explanations: [List<Fact>], fact: Fact) -> Split {
  claim result.sorts(theory, evidence, explanations, fact)
  claim if result.if_seen.is_empty() {
    result.ruled_out == ruled_out_by(theory, evidence, explanations, fact)
  }

  var kept = Split {}
  for index, assumed in explanations {
    is_predicted = evidence.predict(theory, assumed).holds[fact]
    edit standing = if is_predicted { kept.if_seen } else { kept.if_absent }
    standing.push(index + 1)
  }

  if kept.if_seen.is_empty() {
    kept.ruled_out = ruled_out_by(theory, evidence, explanations, fact)
  }

  kept
}

// A yes keeps just those that predict the fact, and a no keeps just the others.
spec fn Split.sorts(
  self,
  theory: Theory,
  evidence: Evidence,
  explanations: [List<Fact>],
  fact: Fact,
) -> Bool {
  (every number in @if_seen + @if_absent { 1 <= number <= explanations.size })
    and every index, assumed in explanations {
      @if_seen.has(index + 1) == evidence.predicts(theory, assumed, fact)
        and @if_absent.has(index + 1) != evidence.predicts(theory, assumed, fact)
    }
}

// For each fact, returns how many of the explanations predict it.
fn count_predictions(theory: Theory, evidence: Evidence, explanations: [List<Fact>]) -> List<Int> {
  claim every fact, count in result { count == supporters(theory, evidence, explanations, fact) }

  var votes = List.filled(theory.fact_count(), 0)
  for done, assumed in explanations {
    invariant every fact, count in votes {
      count == supporters(theory, evidence, explanations[..done], fact)
    }

    for fact, is_predicted in evidence.predict(theory, assumed).holds {
      if is_predicted { votes[fact] += 1 }
    }
  }

  votes
}

// For each of these facts, returns how many of the explanations it would rule out. The rest get 0.
pub fn count_conflicts(
  theory: Theory,
  evidence: Evidence,
  explanations: [List<Fact>],
  facts: [Fact],
) -> List<Int> {
  proved require evidence.allows_each(theory, explanations)
  require every fact in facts { fact < theory.fact_count() }
  claim every fact, count in result {
    count == if facts.has(fact) { opponents(theory, evidence, explanations, fact) } else { 0 }
  }

  // Most facts lead to nothing that's absent or excluded, and needn't be tried with each
  // explanation.
  risky = backward.all_causes(
    theory,
    evidence.absent + theory.exclusions.flat_map(exclusion => exclusion.facts),
  )
  var vetoes = List.filled(theory.fact_count(), 0)
  for at, fact in facts {
    invariant every other, count in vetoes {
      count
        == if facts[..at].has(other) { opponents(theory, evidence, explanations, other) } else { 0 }
    }

    prove if not risky.has(fact) { opponents(theory, evidence, explanations, fact) == 0 } by {
      prove every assumed in explanations { evidence.allows(theory, assumed + [fact]) } by {
        is_harmless(theory, evidence, risky.keys(), assumed, fact)
      }
    }

    if risky.has(fact) and evidence.objection_to(theory, [fact]) is none {
      vetoes[fact] = ruled_out_by(theory, evidence, explanations, fact).size
    }
  }

  vetoes
}

proof fn is_harmless(
  theory: Theory,
  evidence: Evidence,
  risky: [Fact],
  assumed: [Fact],
  fact: Fact,
) {
  require has_its_causes(theory.rules, risky) and is_subset(evidence.absent, risky)
  require every exclusion in theory.exclusions { is_subset(exclusion.facts, risky) }
  require evidence.allows(theory, assumed)
    and fact < theory.is_assumable.size
    and not risky.has(fact)
  claim evidence.allows(theory, assumed + [fact])

  // Even if all that isn't risky held, nothing more that's risky would.
  prove every world: List<Bool> {
    if obeys(world, theory.rules, []) and all_hold_in(world, evidence.known + assumed) {
      every other in risky {
        if evidence.predicts(theory, assumed + [fact], other) { holds_in(world, other) }
      }
    }
  } by {
    fuller = range_list(0, max(world.size, theory.is_assumable.size))
      .map(other => not risky.has(other) or holds_in(world, other))
    prove obeys(fuller, theory.rules, [])
      and all_hold_in(fuller, evidence.known + (assumed + [fact]))
  }

  prove every other in risky {
    evidence.predicts(theory, assumed + [fact], other) == evidence.predicts(theory, assumed, other)
  }
}

pub spec fn is_unasked(evidence: Evidence, fact: Fact) -> Bool {
  not (evidence.seen + evidence.absent + evidence.known + evidence.unsure).has(fact)
}

spec fn supporters(
  theory: Theory,
  evidence: Evidence,
  explanations: [List<Fact>],
  fact: Int,
) -> Int {
  explanations.count(assumed => evidence.predicts(theory, assumed, fact))
}

// What the case rules out by itself isn't worth asking about, so it has none.
pub spec fn opponents(
  theory: Theory,
  evidence: Evidence,
  explanations: [List<Fact>],
  fact: Fact,
) -> Int {
  if not evidence.allows(theory, evidence.seen + [fact]) { return 0 }
  explanations.count(assumed => not evidence.allows(theory, assumed + [fact]))
}

spec fn larger_side(
  theory: Theory,
  evidence: Evidence,
  explanations: [List<Fact>],
  fact: Int,
) -> Int {
  for_it = supporters(theory, evidence, explanations, fact)
  max(for_it, explanations.size - for_it)
}

spec fn separates(
  theory: Theory,
  evidence: Evidence,
  explanations: [List<Fact>],
  fact: Fact,
) -> Bool {
  0 < supporters(theory, evidence, explanations, fact) < explanations.size
    or 0 < opponents(theory, evidence, explanations, fact) < explanations.size
}
