// Runs the rules backward, from a sign to the assumptions that could bring it about.
import ./logic { Fact, Rule, Theory }

// Returns these signs, and everything that a chain of rules could use on the way to one.
pub fn all_causes(theory: Theory, signs: [Fact]) -> Set<Fact> {
  var causes = Set.of(signs), waiting = copy signs
  while waiting.pop() is some(effect) {
    for position in theory.rules_causing[effect] {
      for cause in theory.rules[position].causes {
        if causes.add(cause) { waiting.push(cause) }
      }
    }
  }

  causes
}

// Returns facts of which at least one has to be added, before `sign` can hold.
//
// `holds` is a finished prediction that lacks the sign. Every rule for the sign then lacks a cause,
// and since a rule needs all its causes, it's enough to follow one of them back. `is_attainable`
// only guides that choice.
pub fn missing_links(
  theory: Theory,
  holds: [Bool],
  is_attainable: [Bool],
  sign: Fact,
) -> List<Fact> {
  var links: List<Fact> = [sign], is_link = List.filled(theory.fact_count(), false)
  is_link[sign] = true
  var next = 0
  while next < links.size {
    effect = links[next]
    for position in theory.rules_causing[effect] {
      cause = missing_cause(theory.rules[position], holds, is_attainable)
      if not is_link[cause] {
        is_link[cause] = true
        links.push(cause)
      }
    }

    next += 1
  }

  links
}

// Prefers a cause that's out of reach, so that a rule that can never fire suggests no assumption.
fn missing_cause(rule: Rule, holds: [Bool], is_attainable: [Bool]) -> Fact {
  for cause in rule.causes {
    if not holds[cause] and not is_attainable[cause] { return cause }
  }

  rule.causes.first_where(cause => not holds[cause])
    else panic("a finished prediction has the effect of any rule whose causes all hold")
}
