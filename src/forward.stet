// Runs the rules forward, from some facts to all that they predict.
import ./logic { Fact, Rule, Theory }

// A fact that holds, and the position of the rule that first gave it. A starting fact has no rule.
pub data Step { fact: Fact, rule: Size? }

pub data Prediction {
  holds: List<Bool>,  // For each fact. False means "not predicted", and not "absent".
  steps: List<Step>,  // Each comes after the steps for its causes.
}

pub fn predict(theory: Theory, given: [Fact]) -> Prediction {
  var holds = List.filled(theory.fact_count(), false), steps = List<Step>()
  for fact in given {
    if not holds[fact] {
      holds[fact] = true
      steps.push(Step { fact, rule: none })
    }
  }

  // The steps double as a queue, so only rules that touch a predicted fact are ever looked at.
  var next = 0
  while next < steps.size {
    cause = steps[next].fact
    for position in theory.rules_needing[cause] {
      rule = theory.rules[position]
      if not holds[rule.effect] and rule.causes.all(fact => holds[fact]) {
        holds[rule.effect] = true
        steps.push(Step { fact: rule.effect, rule: position })
      }
    }

    next += 1
  }

  Prediction { holds, steps }
}

// Returns the rules that lead to these facts, each after those that it depends on.
pub fn Prediction.rules_behind(self, theory: Theory, facts: [Fact]) -> List<Rule> {
  var needed = Set.of(facts), rules = List<Rule>()
  for step in reverse @steps {
    if step.rule is some(position) and needed.has(step.fact) {
      needed.extend(theory.rules[position].causes)
      rules.push(theory.rules[position])
    }
  }

  rules.reversed()
}
