// Chooses the observation that best separates the explanations.
//
// If a fact is then reported as seen, the explanations that predict it still stand. If it's
// confirmed absent, the others do. The best question leaves the fewest after its worse answer.
import ./evidence { Evidence }
import ./logic { Fact, Theory }

// `observable` is in order of preference, which settles a tie. If nothing separates the
// explanations, this returns a fact that they all predict, since that still puts them to a test.
pub fn next_question(
  theory: Theory,
  evidence: Evidence,
  explanations: [List<Fact>],
  observable: [Fact],
) -> Fact? {
  claim (result is none) == every fact in observable {
    not is_unasked(evidence, fact) or supporters(theory, evidence, explanations, fact) == 0
  }

  claim if result is some(chosen) {
    observable.has(chosen) and is_unasked(evidence, chosen) and every other in observable {
      if is_unasked(evidence, other) {
        larger_side(theory, evidence, explanations, chosen)
          <= larger_side(theory, evidence, explanations, other)
      }
    }
  }

  // What follows from the case by itself tests no assumption, so it's the last resort.
  claim if result is some(chosen)
      and evidence.predicts(theory, evidence.seen, chosen)
      and not separates(theory, evidence, explanations, chosen) {
    every other in observable {
      if is_unasked(evidence, other) and supporters(theory, evidence, explanations, other) > 0 {
        evidence.predicts(theory, evidence.seen, other)
      }
    }
  }

  votes = count_predictions(theory, evidence, explanations)
  is_foregone = evidence.predict(theory, evidence.seen).holds
  observable
    .filter(fact => votes[fact] > 0 and not evidence.mentions(fact))
    .min_by(fact => (max(votes[fact], explanations.size - votes[fact]), is_foregone[fact]))
}

// The numbers of the explanations that each answer keeps, counting from 1.
pub data Split { if_seen: List<Int> = [], if_absent: List<Int> = [] }

pub fn split(theory: Theory, evidence: Evidence, explanations: [List<Fact>], fact: Fact) -> Split {
  claim result.sorts(theory, evidence, explanations, fact)

  var kept = Split {}
  for index, assumed in explanations {
    is_predicted = evidence.predict(theory, assumed).holds[fact]
    edit standing = if is_predicted { kept.if_seen } else { kept.if_absent }
    standing.push(index + 1)
  }

  kept
}

// A yes keeps just those that predict the fact, and a no keeps just the others.
spec fn Split.sorts(
  self,
  theory: Theory,
  evidence: Evidence,
  explanations: [List<Fact>],
  fact: Fact,
) -> Bool {
  (every number in @if_seen + @if_absent { 1 <= number <= explanations.size })
    and every index, assumed in explanations {
      @if_seen.has(index + 1) == evidence.predicts(theory, assumed, fact)
        and @if_absent.has(index + 1) != evidence.predicts(theory, assumed, fact)
    }
}

// For each fact, returns how many of the explanations predict it.
fn count_predictions(theory: Theory, evidence: Evidence, explanations: [List<Fact>]) -> List<Int> {
  claim every fact, count in result { count == supporters(theory, evidence, explanations, fact) }

  var votes = List.filled(theory.fact_count(), 0)
  for done, assumed in explanations {
    invariant every fact, count in votes {
      count == supporters(theory, evidence, explanations[..done], fact)
    }

    for fact, is_predicted in evidence.predict(theory, assumed).holds {
      if is_predicted { votes[fact] += 1 }
    }
  }

  votes
}

spec fn is_unasked(evidence: Evidence, fact: Fact) -> Bool {
  not (evidence.seen + evidence.absent + evidence.known + evidence.unsure).has(fact)
}

spec fn supporters(
  theory: Theory,
  evidence: Evidence,
  explanations: [List<Fact>],
  fact: Int,
) -> Int {
  explanations.count(assumed => evidence.predicts(theory, assumed, fact))
}

spec fn larger_side(
  theory: Theory,
  evidence: Evidence,
  explanations: [List<Fact>],
  fact: Int,
) -> Int {
  for_it = supporters(theory, evidence, explanations, fact)
  max(for_it, explanations.size - for_it)
}

spec fn separates(
  theory: Theory,
  evidence: Evidence,
  explanations: [List<Fact>],
  fact: Fact,
) -> Bool {
  0 < supporters(theory, evidence, explanations, fact) < explanations.size
}
