// Runs the rules forward, from some facts to all that they predict.
import ./logic {
  Fact, Rule, Theory, all_hold_in, follows, has_mark, holds_in, is_in_force, obeys,
  obeys_unless_barred,
}

// A fact that holds, and the position of the rule that first gave it. A starting fact has no rule.
pub data Step { fact: Fact, rule: Size? }

pub data Prediction {
  holds: List<Bool>,      // For each fact. False means "not predicted", and not "absent".
  steps: List<Step>,      // Each comes after the steps for its causes.
  blocked: Size? = none,  // The position of the first rule that would have given a barred fact.
}

// No rule gives a fact that's `barred`, not even an ordinary one. That shows how far the rules
// could get without it.
pub fn predict(
  theory: Theory,
  given: [Fact],
  gives: [Bool] = [],
  barred: [Bool] = [],
) -> Prediction {
  claim result.holds.size == theory.fact_count() and all_hold_in(result.holds, given)
  claim obeys_unless_barred(result.holds, theory.rules, gives, barred)
  claim if barred.is_empty() { result.blocked is none }
  claim if result.blocked is none {
    obeys(result.holds, theory.rules, gives) and every fact, is_predicted in result.holds {
      is_predicted == follows(theory.rules, given, fact, gives)
    }
  }

  claim is_sound(theory, given, gives, result.holds)
  claim result.has_a_step_for_each()
  claim shows_what_is_derived(result.steps, result.holds, given)

  var holds = List.filled(theory.fact_count(), false), steps = List<Step>()
  steps.reserve(32)  // Most predictions fit, and growing the list took a fifth of the time.
  for at, fact in given {
    invariant all_hold_in(holds, given[..at]) and every step in steps { step.rule is none }

    if not holds[fact] {
      holds[fact] = true
      steps.push(Step { fact, rule: none })
    }
  }

  // The steps double as a queue, so only rules that touch a predicted fact are ever looked at.
  var next = 0, blocked: Size? = none
  while next < steps.size {
    // Once the queue is empty, this says that no rule is left to fire.
    invariant every rule in theory.rules {
      is_settled(rule, gives, holds, steps, next) or is_blocked(rule, barred, blocked)
    }

    invariant is_sound(theory, given, gives, holds) and all_hold_in(holds, given)

    cause = steps[next].fact
    for at, trigger in theory.rules_needing[cause] {
      invariant is_sound(theory, given, gives, holds) and all_hold_in(holds, given)
      invariant every index, rule in theory.rules {
        is_settled(rule, gives, holds, steps, next + 1)
          or is_blocked(rule, barred, blocked)
          or any later in theory.rules_needing[cause][at..] { later.position == index }
      }

      // Most of the program's time is spent here. `|` takes one branch, where `or` would take two.
      effect = trigger.effect
      if holds[effect] | (not holds[trigger.partner]) { continue }
      if trigger.is_sometimes and not has_mark(gives, effect) { continue }
      if trigger.has_more_causes
          and not theory.rules[trigger.position].causes.all(fact => holds[fact]) {
        continue
      }

      spec rule = theory.rules[trigger.position]
      prove trigger.stands_for(rule, cause) and holds_in(holds, cause)
      prove is_in_force(rule, gives) and all_hold_in(holds, rule.causes)
      prove follows(theory.rules, given, effect, gives)
      if not has_mark(barred, effect) {
        holds[effect] = true
        steps.push(Step { fact: effect, rule: trigger.position })
      } else if blocked is none {
        blocked = trigger.position
      }
    }

    next += 1
  }

  Prediction { holds, steps, blocked }
}

pub spec fn Prediction.has_a_step_for_each(self) -> Bool {
  every fact: Fact {
    holds_in(@holds, fact) == any step in @steps { step.fact == fact }
  }
}

// The steps that have a rule are for just those facts that hold and weren't given.
pub spec fn shows_what_is_derived(steps: [Step], holds: [Bool], given: [Fact]) -> Bool {
  every fact: Fact {
    (any step in steps { step.fact == fact and step.rule is not none })
      == (holds_in(holds, fact) and not given.has(fact))
  }
}

pub spec fn is_sound(theory: Theory, given: [Fact], gives: [Bool], holds: [Bool]) -> Bool {
  holds.size == theory.is_assumable.size and every fact in 0..holds.size {
    if holds[fact] { follows(theory.rules, given, fact, gives) }
  }
}

spec fn is_waiting(steps: [Step], next: Int, fact: Int) -> Bool {
  any at in max(next, 0)..steps.size { steps[at].fact == fact }
}

// The rule is withheld, or has fired, or can't yet, or will be looked at again.
spec fn is_settled(rule: Rule, gives: [Bool], holds: [Bool], steps: [Step], next: Int) -> Bool {
  not is_in_force(rule, gives)
    or holds_in(holds, rule.effect)
    or any cause in rule.causes { not holds_in(holds, cause) or is_waiting(steps, next, cause) }
}

spec fn is_blocked(rule: Rule, barred: [Bool], blocked: Size?) -> Bool {
  blocked is not none and holds_in(barred, rule.effect)
}

// Returns the positions of the rules that lead to these facts, each after those that it depends on.
fn Prediction.positions_behind(self, theory: Theory, facts: [Fact]) -> List<Size> {
  var is_needed = theory.marks(facts), positions = List<Size>()
  for step in reverse @steps {
    if is_needed[step.fact] and step.rule is some(position) {
      for cause in theory.rules[position].causes { is_needed[cause] = true }
      positions.push(position)
    }
  }

  positions.reverse()
  positions
}

pub fn Prediction.rules_behind(self, theory: Theory, facts: [Fact]) -> List<Rule> {
  @positions_behind(theory, facts).map(position => theory.rules[position])
}

pub fn Prediction.sometimes_effects_behind(self, theory: Theory, facts: [Fact]) -> List<Fact> {
  @positions_behind(theory, facts)
    .filter(position => theory.rules[position].is_sometimes)
    .map(position => theory.rules[position].effect)
}
