// Runs the rules backward, from a sign to the assumptions that could bring it about.
import ./logic { Fact, Rule, Theory, all_hold_in, follows, holds_in, is_within, leads_to, obeys }

// Returns these signs, and everything that a chain of rules could use on the way to one.
pub fn all_causes(theory: Theory, signs: [Fact]) -> Set<Fact> {
  var causes = Set.of(signs), waiting = copy signs
  while waiting.pop() is some(effect) {
    for position in theory.rules_causing[effect] {
      for cause in theory.rules[position].causes {
        if causes.add(cause) { waiting.push(cause) }
      }
    }
  }

  causes
}

// Returns facts of which at least one has to be added, before `sign` can hold.
//
// `holds` is a finished prediction that lacks the sign. Every rule for the sign then lacks a cause,
// and since a rule needs all its causes, it's enough to follow one of them back. `is_attainable`
// only guides that choice.
pub fn missing_links(
  theory: Theory,
  holds: [Bool],
  is_attainable: [Bool],
  sign: Fact,
) -> List<Fact> {
  proved require not holds_in(holds, sign)
  proved require obeys(is_attainable, theory.rules) and is_within(holds, is_attainable)
  claim result.has(sign) and every link in result { not holds_in(holds, link) }
  claim is_cut_off(theory.rules, result)
  claim result.all_distinct(link => link)
  claim every link in result { leads_to(theory.rules, link, sign) }
  claim if not holds_in(is_attainable, sign) {
    every link in result { not holds_in(is_attainable, link) }
  }

  var links: List<Fact> = [sign], is_link = List.filled(theory.fact_count(), false)
  is_link[sign] = true
  var next = 0
  while next < links.size {
    invariant every fact: Fact { holds_in(is_link, fact) == links.has(fact) }
    invariant if not holds_in(is_attainable, sign) {
      every link in links { not holds_in(is_attainable, link) }
    }

    effect = links[next]
    for at, position in theory.rules_causing[effect] {
      invariant every rule in theory.rules {
        if links[..next].has(rule.effect) { needs_one_of(rule, links) }
      }

      invariant every done in theory.rules_causing[effect][..at] {
        done < theory.rules.size and needs_one_of(theory.rules[done], links)
      }

      cause = missing_cause(theory.rules[position], holds, is_attainable)
      if not is_link[cause] {
        is_link[cause] = true
        links.push(cause)
      }
    }

    next += 1
  }

  links
}

// Prefers a cause that's out of reach, so that a rule that can never fire suggests no assumption.
fn missing_cause(rule: Rule, holds: [Bool], is_attainable: [Bool]) -> Fact {
  claim rule.causes.has(result) and not holds_in(holds, result)
  claim if is_within(holds, is_attainable) and not all_hold_in(is_attainable, rule.causes) {
    not holds_in(is_attainable, result)
  }

  for cause in rule.causes {
    if not holds[cause] and not is_attainable[cause] { return cause }
  }

  rule.causes.first_where(cause => not holds[cause])
    else panic("a finished prediction has the effect of any rule whose causes all hold")
}

pub spec fn needs_one_of(rule: Rule, links: [Fact]) -> Bool {
  any cause in rule.causes { links.has(cause) }
}

// Every rule that leads to one of the links starts from one too.
pub spec fn is_cut_off(rules: [Rule], links: [Fact]) -> Bool {
  every rule in rules {
    if links.has(rule.effect) { needs_one_of(rule, links) }
  }
}

pub proof fn some_link_is_given(theory: Theory, links: [Fact], given: [Fact], sign: Fact) {
  require is_cut_off(theory.rules, links) and links.has(sign)
  require every fact in given { fact < theory.is_assumable.size }
  require follows(theory.rules, given, sign)
  claim any fact in given { links.has(fact) }

  // Otherwise this world would have the given facts, obey the rules, and lack the sign.
  world = range_list(0, theory.is_assumable.size).map(fact => not links.has(fact))
  prove obeys(world, theory.rules)
  prove not all_hold_in(world, given)
}
