// Works out why there aren't more explanations, for the report to put into words.
import ./evidence { Conflict, Evidence }
import ./logic { Fact, Theory }

// Returns the relevant causes that no explanation can include, each with its reason. One that's
// confirmed absent needs no reason, so it's left out.
pub fn ruled_out_causes(
  theory: Theory,
  evidence: Evidence,
  relevant: Set<Fact>,
) -> List<(Fact, Conflict)> {
  var causes = List<(Fact, Conflict)>()
  for fact in theory.facts() {
    if theory.is_assumable[fact] and relevant.has(fact) and not evidence.absent.has(fact) {
      conflict = evidence.objection_to(theory, [fact]) else continue
      causes.push((fact, conflict))
    }
  }

  causes
}

// Returns the lines of the ordinary rules that lead from the case and the assumptions to the sign.
pub fn lines_predicting(
  theory: Theory,
  evidence: Evidence,
  assumed: [Fact],
  sign: Fact,
) -> List<Int> {
  prediction = evidence.predict(theory, evidence.seen + assumed)
  Set.of(prediction.rules_behind(theory, [sign]).map(rule => rule.line)).keys()
}

// Returns the seen signs that wouldn't follow even from every cause that isn't ruled out, with
// every sometimes effect given.
pub fn stranded_signs(theory: Theory, evidence: Evidence) -> List<Fact> {
  gives_all = List.filled(theory.fact_count(), true)
  holds = evidence.predict(theory, evidence.open_assumptions(theory), gives_all).holds
  evidence.seen.filter(sign => not holds[sign])
}
