// Runs the rules backward, from a sign to the assumptions that could bring it about.
import ./logic {
  Fact, Rule, Theory, all_hold_in, are_apart, follows, gives_only, has_its_causes, has_mark,
  holds_in, is_in_force, is_subset, is_within, leads_to, none_hold_in, obeys,
}

// Returns these signs, and everything that a chain of rules could use on the way to one.
pub fn all_causes(theory: Theory, signs: [Fact]) -> Set<Fact> {
  claim is_subset(signs, result.keys()) and has_its_causes(theory.rules, result.keys())
  claim all_lead_to(theory.rules, result.keys(), signs)

  var causes = Set.of(signs), waiting = copy signs
  while waiting.pop() is some(effect) {
    invariant all_lead_to(theory.rules, causes.keys(), signs) and is_subset(waiting, causes.keys())
    invariant every rule in theory.rules { is_traced(rule, causes, waiting) }

    for at, position in theory.rules_causing[effect] {
      invariant all_lead_to(theory.rules, causes.keys(), signs)
        and is_subset(waiting, causes.keys())
      invariant every index, rule in theory.rules {
        is_traced(rule, causes, waiting) or theory.rules_causing[effect][at..].has(index)
      }

      for done, cause in theory.rules[position].causes {
        invariant all_lead_to(theory.rules, causes.keys(), signs)
          and is_subset(waiting, causes.keys())
        invariant every earlier in theory.rules[position].causes[..done] { causes.has(earlier) }
        invariant every index, rule in theory.rules {
          is_traced(rule, causes, waiting) or theory.rules_causing[effect][at..].has(index)
        }

        if causes.add(cause) { waiting.push(cause) }
      }
    }
  }

  causes
}

// If the rule's effect has been found, then so have its causes, or they will be.
spec fn is_traced(rule: Rule, found: Set<Fact>, waiting: [Fact]) -> Bool {
  not found.has(rule.effect)
    or waiting.has(rule.effect)
    or every cause in rule.causes { found.has(cause) }
}

// Returns facts of which at least one has to be added, before any of the goals can hold.
//
// `holds` is a finished prediction that lacks the goals. Every rule for a goal is then withheld,
// barred or lacks a cause, and since a rule needs all its causes, it's enough to follow one of them
// back. `is_attainable` only guides that choice.
pub fn missing_links(
  theory: Theory,
  gives: [Bool],
  holds: [Bool],
  is_attainable: [Bool],
  goals: [Fact],
  barred: [Bool] = [],
) -> List<Fact> {
  proved require none_hold_in(holds, goals) and goals.all_distinct(goal => goal)
  proved require obeys(is_attainable, theory.rules, gives) and is_within(holds, is_attainable)
  claim is_subset(goals, result) and none_hold_in(holds, result)
  claim is_cut_off(theory.rules, gives, barred, result)
  claim result.all_distinct(link => link)
  claim all_lead_to(theory.rules, result, goals)
  claim if none_hold_in(is_attainable, goals) { none_hold_in(is_attainable, result) }

  var links = copy goals, is_link = List.filled(theory.fact_count(), false)
  for goal in goals { is_link[goal] = true }
  var next = 0
  while next < links.size {
    invariant every fact: Fact { holds_in(is_link, fact) == links.has(fact) }
    invariant every rule in theory.rules {
      if links[..next].has(rule.effect) { is_stopped(rule, gives, barred, links) }
    }

    effect = links[next]
    for at, position in theory.rules_causing[effect] {
      invariant every done in theory.rules_causing[effect][..at] {
        done < theory.rules.size and is_stopped(theory.rules[done], gives, barred, links)
      }

      if not theory.rules[position].applies(gives) or has_mark(barred, effect) { continue }
      cause = missing_cause(theory.rules[position], holds, is_attainable, barred)
      if not is_link[cause] {
        is_link[cause] = true
        links.push(cause)
      }
    }

    next += 1
  }

  links
}

// Says whether every rule that could give the effect within this world needs the cause.
pub fn depends_on(theory: Theory, world: [Bool], effect: Fact, cause: Fact) -> Bool {
  claim every given: List<Fact>, course: List<Bool> {
    if result
        and theory.has_course(given, course)
        and is_within(course, world)
        and holds_in(course, effect) {
      given.has(effect) or holds_in(course, cause)
    }
  } by {
    effect_has_a_rule(theory, given, course, effect)
  }

  theory.rules_causing[effect].all(position => {
    causes = theory.rules[position].causes
    causes.has(cause) or causes.any(other => not world[other])
  })
}

// Some assumption makes the difference between `holds` and `holds_anyway`. Returns a missing cause
// of each rule that it has begun, whose effect is wanted and doesn't hold yet.
pub fn missing_partners(
  theory: Theory,
  gives: [Bool],
  holds: [Bool],
  holds_anyway: [Bool],
  is_attainable: [Bool],
  wanted: Set<Fact>,
) -> List<Fact> {
  proved require has_its_causes(theory.rules, wanted.keys())
  claim none_hold_in(holds, result) and result.all_distinct(partner => partner)
  claim is_subset(result, wanted.keys())
  claim every rule in theory.rules {
    if wanted.has(rule.effect) and is_begun(rule, holds, holds_anyway) {
      needs_one_of(rule, gives, result)
    }
  }

  var partners = Set<Fact>()
  for at, rule in theory.rules {
    invariant every done in theory.rules[..at] {
      if is_in_force(done, gives)
          and wanted.has(done.effect)
          and is_begun(done, holds, holds_anyway) {
        any cause in done.causes { partners.has(cause) }
      }
    }

    if rule.applies(gives)
        and not holds[rule.effect]
        and rule.causes.any(cause => holds[cause] and not holds_anyway[cause])
        and wanted.has(rule.effect) {
      partners.add(missing_cause(rule, holds, is_attainable, []))
    }
  }

  partners.keys()
}

pub spec fn is_begun(rule: Rule, holds: [Bool], holds_anyway: [Bool]) -> Bool {
  not holds_in(holds, rule.effect)
    and any cause in rule.causes { holds_in(holds, cause) and not holds_in(holds_anyway, cause) }
}

// Prefers a cause that's out of reach or barred, so that a rule that can never fire suggests no
// assumption.
fn missing_cause(rule: Rule, holds: [Bool], is_attainable: [Bool], barred: [Bool]) -> Fact {
  claim rule.causes.has(result) and not holds_in(holds, result)
  claim if is_within(holds, is_attainable) and not all_hold_in(is_attainable, rule.causes) {
    not holds_in(is_attainable, result)
  }

  for cause in rule.causes {
    if not holds[cause] and not is_attainable[cause] { return cause }
  }

  for cause in rule.causes {
    if not holds[cause] and has_mark(barred, cause) { return cause }
  }

  rule.causes.first_where(cause => not holds[cause])
    else panic("a finished prediction has the effect of any rule whose causes all hold")
}

pub spec fn all_lead_to(rules: [Rule], facts: [Fact], goals: [Fact]) -> Bool {
  every fact in facts {
    any goal in goals { leads_to(rules, fact, goal) }
  }
}

// The rule can't give its effect without one of the links.
pub spec fn needs_one_of(rule: Rule, gives: [Bool], links: [Fact]) -> Bool {
  not is_in_force(rule, gives) or any cause in rule.causes { links.has(cause) }
}

spec fn is_stopped(rule: Rule, gives: [Bool], barred: [Bool], links: [Fact]) -> Bool {
  holds_in(barred, rule.effect) or needs_one_of(rule, gives, links)
}

// Every rule that leads to one of the links starts from one too, unless that link is barred.
pub spec fn is_cut_off(rules: [Rule], gives: [Bool], barred: [Bool], links: [Fact]) -> Bool {
  every rule in rules {
    if links.has(rule.effect) { is_stopped(rule, gives, barred, links) }
  }
}

proof fn effect_has_a_rule(theory: Theory, given: [Fact], course: [Bool], effect: Fact) {
  require theory.has_course(given, course) and holds_in(course, effect)
  claim given.has(effect)
    or any rule in theory.rules { rule.effect == effect and all_hold_in(course, rule.causes) }

  // Otherwise this world would have the given facts, obey the rules, and lack the effect.
  world = range_list(0, course.size).map(fact => holds_in(course, fact) and fact != effect)
  prove not (obeys(world, theory.rules, course) and all_hold_in(world, given))
}

pub proof fn some_link_is_given(
  theory: Theory,
  gives: [Bool],
  barred: [Bool],
  links: [Fact],
  given: [Fact],
  course: [Bool],
  sign: Fact,
) {
  require is_cut_off(theory.rules, gives, barred, links) and links.has(sign)
  require theory.has_course(given, course) and holds_in(course, sign)
  require gives_only(theory.rules, course, gives) and are_apart(course, barred)
  claim any fact in given { links.has(fact) }

  // Otherwise this world would have the given facts, obey the rules, and lack the sign.
  world = range_list(0, course.size).map(fact => holds_in(course, fact) and not links.has(fact))
  prove obeys(world, theory.rules, course)
  prove not all_hold_in(world, given)
}

// `given` has only facts that already hold, beyond those in `fewer`. They lead to nothing more
// that's wanted, if each rule that would need them also needs a link, and no link is given.
pub proof fn adds_nothing_wanted(
  theory: Theory,
  gives: [Bool],
  gives_more: [Bool],
  holds: [Bool],
  holds_anyway: [Bool],
  wanted: [Fact],
  links: [Fact],
  given: [Fact],
  fewer: [Fact],
) {
  require is_within(gives, gives_more)
  require has_its_causes(theory.rules, wanted) and is_cut_off(theory.rules, gives, [], links)
  require every fact in given {
    fact < theory.is_assumable.size and (fewer.has(fact) or holds_in(holds, fact))
  }

  require every fact: Fact {
    if holds_in(holds_anyway, fact) { follows(theory.rules, fewer, fact, gives_more) }
  }

  require every rule in theory.rules {
    if wanted.has(rule.effect) and is_begun(rule, holds, holds_anyway) {
      needs_one_of(rule, gives, links)
    }
  }

  claim (any fact in given { links.has(fact) }) or every fact in wanted {
    if follows(theory.rules, given, fact, gives) {
      holds_in(holds, fact) or follows(theory.rules, fewer, fact, gives_more)
    }
  }

  world = range_list(0, theory.is_assumable.size).map(fact => {
    not links.has(fact)
      and (not wanted.has(fact)
        or holds_in(holds, fact)
        or follows(theory.rules, fewer, fact, gives_more))
  })

  prove obeys(world, theory.rules, gives)

  // Unless a link is given, this world has the given facts, and so all that follows from them.
  prove (any fact in given { links.has(fact) }) or all_hold_in(world, given)
}
