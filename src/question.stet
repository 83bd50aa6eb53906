// Chooses the observation that best separates the explanations.
//
// If a fact is then reported as seen, the explanations that predict it still stand. If it's
// confirmed absent, the others do. The best question leaves the fewest after its worse answer.
import ./evidence { Evidence }
import ./logic { Fact, Theory }

// `observable` is in order of preference, which settles a tie. If nothing separates the
// explanations, this returns a fact that they all predict, since that still puts them to a test.
pub fn next_question(
  theory: Theory,
  evidence: Evidence,
  explanations: [List<Fact>],
  observable: [Fact],
) -> Fact? {
  votes = count_predictions(theory, evidence, explanations)
  observable
    .filter(fact => votes[fact] > 0 and not evidence.mentions(fact))
    .min_by(fact => max(votes[fact], explanations.size - votes[fact]))
}

// For each fact, returns how many of the explanations predict it.
fn count_predictions(theory: Theory, evidence: Evidence, explanations: [List<Fact>]) -> List<Int> {
  var votes = List.filled(theory.fact_count(), 0)
  for assumed in explanations {
    for fact, is_predicted in evidence.predict(theory, assumed).holds {
      if is_predicted { votes[fact] += 1 }
    }
  }

  votes
}
