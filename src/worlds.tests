// Small generated theories, and a slow model of what they mean that uses none of the real code.
import ./logic { Fact, Rule, Theory }

pub const fact_count = 8

// With so few facts, generated rules often share causes, chain and form cycles.
pub type SmallFact = Int where 0 <= it < fact_count
pub data SmallRule { cause: SmallFact, other_cause: SmallFact?, effect: SmallFact }

pub fn SmallRule.causes(self) -> List<Fact> {
  if @other_cause is some(other) { [@cause, other] } else { [@cause] }
}

pub fn theory_of(rules: [SmallRule]) -> Theory {
  var theory = Theory.new()
  for _ in 0..fact_count { _ = theory.add_fact() }
  for line, rule in rules {
    theory.add_rule(Rule { causes: rule.causes(), effect: rule.effect, line })
  }

  theory
}

// Applies every rule once for each fact, which is enough for the longest chain.
pub fn consequences(rules: [SmallRule], given: [Fact]) -> Set<Fact> {
  var facts = Set.of(given)
  for _ in 0..fact_count {
    for rule in rules {
      if rule.causes().all(cause => facts.has(cause)) { _ = facts.add(rule.effect) }
    }
  }

  facts
}
