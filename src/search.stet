// Finds the sets of assumptions that explain the evidence, with none to spare.
//
// The search grows a set one assumption at a time. It runs the set forward, takes a sign that's
// still unexplained, and works backward to the assumptions that could help with it. Or, if they're
// fewer, it takes those that could complete a rule that the set has begun. Each is tried in turn,
// and then closed to the branches after it, so that no set is visited twice.
import ./backward
import ./evidence {
  Evidence, allows_what_is_predicted, limit_is_below_cause_count, order_is_ignored, stays_promising,
}
import ./logic { Fact, Theory, all_hold_in, holds_in, is_subset, is_within, obeys }

pub data Findings {
  // Each is a set of assumptions in rising order, and the smallest sets come first.
  explanations: List<List<Fact>> = [],
  // A set that might have grown into an explanation was dropped at the size limit.
  is_cut_short: Bool = false,
}

// The set is listed, or else it's over the limit and the findings say that they're cut short.
spec fn Findings.accounts_for(self, target: [Fact], limit: Int) -> Bool {
  (any listed in @explanations { is_subset(listed, target) and is_subset(target, listed) })
    or (@is_cut_short and target.size > limit)
}

// No set is listed twice, even in another order, and none has an assumption twice.
spec fn Findings.has_no_repeats(self) -> Bool {
  every at, assumed in @explanations {
    assumed.all_distinct(fact => fact)
      and every other_at, other in @explanations { other_at == at or not is_subset(assumed, other) }
  }
}

type Search { theory: read Theory, evidence: read Evidence, limit: Size, is_attainable: List<Bool> }
  claim obeys(@is_attainable, @theory.rules, []) and all_hold_in(@is_attainable, @evidence.known)

pub fn explain(theory: Theory, evidence: Evidence, limit: Size) -> Findings {
  claim every assumed in result.explanations {
    evidence.has_explanation(theory, assumed) and assumed.size <= limit
  }

  claim every target: List<Fact> {
    if evidence.has_explanation(theory, target) { result.accounts_for(target, limit) }
  }

  claim result.has_no_repeats()
  claim every at in 1..result.explanations.size {
    result.explanations[at - 1].size <= result.explanations[at].size
  }

  // The limit is only blamed if it stopped a promising set from growing.
  claim if result.is_cut_short { evidence.outgrows(theory, limit) }

  // Nor is it blamed for a sign that nothing could explain, or when it covers every cause.
  claim if result.is_cut_short { evidence.is_in_reach(theory) }
  claim if result.is_cut_short { limit < theory.is_assumable.count(is_marked => is_marked) }

  open = evidence.open_assumptions(theory)
  var is_open = List.filled(theory.fact_count(), false)
  for fact in open { is_open[fact] = true }
  is_attainable = evidence.predict(theory, open).holds

  var findings = Findings {}
  Search { theory, evidence, limit, is_attainable }.grow([], is_open, edit findings)
  findings.sort()
  proof limit_is_below_cause_count(evidence, theory, limit)
  findings
}

fn Findings.sort(edit self) {
  claim is_permutation(@explanations, old @explanations) and @is_cut_short == old @is_cut_short
  claim if (old self).has_no_repeats() { @has_no_repeats() }

  // The second sort is stable, so sets of the same size stay in the order of their facts.
  @explanations.sort()
  @explanations.sort_by_int(assumed => assumed.size)
}

// Adds the explanations that consist of `assumed` and any facts that are still open.
fn Search.grow(self, assumed: [Fact], is_open: [Bool], edit findings: Findings) {
  proved require assumed.size <= @limit
  proved require @evidence.is_promising(@theory, assumed)
  proved require @may_try(assumed, is_open)
  proved require @is_sound(findings)
  proved require assumed.all_distinct(fact => fact)
  proved require findings.has_no_repeats()
  proved require every listed in findings.explanations { not @is_below(listed, assumed, is_open) }
  claim @is_sound(findings) and findings.has_no_repeats()
  claim every listed in findings.explanations {
    (old findings).explanations.has(listed) or @is_below(listed, assumed, is_open)
  }

  claim every target: List<Fact> {
    if (old findings).accounts_for(target, @limit) or @is_below(target, assumed, is_open) {
      findings.accounts_for(target, @limit)
    }
  }

  holds = @predict(assumed)

  // More assumptions only predict more, so they can't mend a conflict.
  prove every target: List<Fact> {
    if @is_below(target, assumed, is_open) { @evidence.allows(@theory, assumed) }
  } by {
    allows_what_is_predicted(@evidence, @theory, target, assumed)
  }

  if @evidence.conflict_with(@theory, holds) is not none { return }

  if @evidence.is_explained_by(holds) {
    if @needs_each(assumed) {
      sorted = assumed.sorted()

      // Without this step, the proof takes a much longer search.
      proof order_is_ignored(@evidence, @theory, assumed, sorted)
      findings.explanations.push(sorted)
    }

    return
  }

  if assumed.size >= @limit {
    if not findings.is_cut_short and @candidates(assumed, holds, is_open).first() is some(fact) {
      prove @evidence.could_help(@theory, assumed, fact)
      findings.is_cut_short = true
    }

    prove every target: List<Fact> {
      if @is_below(target, assumed, is_open) { target.size > @limit }
    } by {
      // The target explains the signs and this set doesn't.
      prove not is_subset(target, assumed)
      proper_subset_is_smaller(assumed, target)
    }

    return
  }

  var is_still_open = copy is_open
  candidates = @candidates(assumed, holds, is_open)
  for at, fact in candidates {
    // All that has been found is right, and nothing that has a tried candidate has been missed.
    invariant @is_sound(findings) and findings.has_no_repeats()
    invariant every other: Fact {
      holds_in(is_still_open, other)
        == (holds_in(is_open, other) and not candidates[..at].has(other))
    }

    invariant every target: List<Fact> {
      if (old findings).accounts_for(target, @limit)
          or (@is_below(target, assumed, is_open)
            and any tried in candidates[..at] { target.has(tried) }) {
        findings.accounts_for(target, @limit)
      }
    }

    // Each new set has a tried candidate, which is closed to the later branches.
    invariant every listed in findings.explanations {
      (old findings).explanations.has(listed)
        or (@is_below(listed, assumed, is_open)
          and any tried in candidates[..at] { listed.has(tried) })
    }

    proof stays_promising(@evidence, @theory, assumed, fact)
    is_still_open[fact] = false
    @grow(assumed + [fact], is_still_open, edit findings)
  }
}

spec fn Search.is_sound(self, findings: Findings) -> Bool {
  (every assumed in findings.explanations {
    @evidence.has_explanation(@theory, assumed) and assumed.size <= @limit
  })
    and (not findings.is_cut_short
      or (@evidence.outgrows(@theory, @limit) and all_hold_in(@is_attainable, @evidence.seen)))
}

// What has been assumed and what's still open are attainable, and nothing open is ruled out.
spec fn Search.may_try(self, assumed: [Fact], is_open: [Bool]) -> Bool {
  all_hold_in(@is_attainable, assumed) and every fact: Fact {
    if holds_in(is_open, fact) {
      holds_in(@is_attainable, fact) and @evidence.may_assume(@theory, fact)
    }
  }
}

// The target is an explanation that this branch of the search is responsible for.
spec fn Search.is_below(self, target: [Fact], assumed: [Fact], is_open: [Bool]) -> Bool {
  @evidence.has_explanation(@theory, target)
    and is_subset(assumed, target)
    and every fact in target { assumed.has(fact) or holds_in(is_open, fact) }
}

proof fn proper_subset_is_smaller(part: [Fact], whole: [Fact]) {
  require part.all_distinct(fact => fact) and is_subset(part, whole) and not is_subset(whole, part)
  claim part.size < whole.size

  pigeonhole(part, fact => fact, whole)
}

fn Search.predict(self, assumed: [Fact]) -> List<Bool> { @evidence.predict(@theory, assumed).holds }

fn Search.needs_each(self, assumed: [Fact]) -> Bool {
  claim result == @evidence.needs_all_of(@theory, assumed)

  for fact in assumed {
    others = assumed.filter(other => other != fact)
    if @evidence.is_explained_by(@predict(others)) { return false }

    // Any set without this fact predicts no more than the others do, so it falls short too.
    prove every fewer: List<Fact> {
      if is_subset(fewer, assumed) and not fewer.has(fact) {
        not @evidence.is_covered_by(@theory, fewer)
      }
    } by {
      prove is_subset(fewer, others) and not @evidence.is_covered_by(@theory, others)
    }
  }

  true
}

// Returns open assumptions of which the branch needs at least one, and as few as it can find.
fn Search.candidates(self, assumed: [Fact], holds: [Bool], is_open: [Bool]) -> List<Fact> {
  proved require @is_prediction(holds, assumed) and @evidence.allows(@theory, assumed)
  proved require @may_try(assumed, is_open)
  claim @are_candidates(result, assumed, is_open)
  claim result.is_empty() or all_hold_in(@is_attainable, @evidence.seen)

  var fewest = @candidates_for_a_sign(assumed, holds, is_open)
  for fact in assumed {
    if @candidates_to_join(fact, assumed, holds, is_open) is some(facts)
        and facts.size <= fewest.size {
      fewest = facts
    }
  }

  fewest
}

// Returns the open assumptions that could help with the unexplained sign that has fewest of them.
fn Search.candidates_for_a_sign(
  self,
  assumed: [Fact],
  holds: [Bool],
  is_open: [Bool],
) -> List<Fact> {
  proved require @is_prediction(holds, assumed) and @evidence.allows(@theory, assumed)
  proved require @may_try(assumed, is_open)
  claim @are_candidates(result, assumed, is_open)
  claim result.is_empty() or all_hold_in(@is_attainable, @evidence.seen)

  var fewest: List<Fact>? = none
  for at, sign in @evidence.seen {
    invariant all_hold_in(@is_attainable, @evidence.seen[..at])
      or (fewest is some(best) and best.is_empty())
    invariant if fewest is some(best) { @are_candidates(best, assumed, is_open) }

    if holds[sign] { continue }
    links = backward.missing_links(@theory, holds, @is_attainable, [sign])
    candidates = links.filter(fact => is_open[fact])
    prove every target: List<Fact> {
      if @is_below(target, assumed, is_open) {
        any fact in candidates { target.has(fact) }
      }
    } by {
      backward.some_link_is_given(@theory, links, @evidence.known + target, sign)
    }

    if fewest is some(best) and best.size <= candidates.size { continue }
    fewest = candidates
  }

  fewest else panic("some sign is unexplained")
}

// An assumption that no seen sign depends on is one to spare, unless others complete a rule that it
// has begun. Returns the open assumptions that could, or none if a sign does depend on it.
fn Search.candidates_to_join(
  self,
  assumption: Fact,
  assumed: [Fact],
  holds: [Bool],
  is_open: [Bool],
) -> List<Fact>? {
  proved require @is_prediction(holds, assumed) and @evidence.allows(@theory, assumed)
  proved require @may_try(assumed, is_open) and assumed.has(assumption)
  claim if result is some(facts) { @are_candidates(facts, assumed, is_open) }

  others = assumed.filter(other => other != assumption)
  holds_anyway = @predict(others)
  if @evidence.seen.any(sign => holds[sign] and not holds_anyway[sign]) { return none }

  wanted = backward.all_causes(@theory, @evidence.seen.filter(sign => not holds[sign]))
  partners = backward.missing_partners(@theory, holds, holds_anyway, @is_attainable, wanted)
  links = backward.missing_links(@theory, holds, @is_attainable, partners)
  prove is_subset(links, wanted.keys())
  prove every link in links {
    any sign in @evidence.seen {
      not holds_in(holds, sign) and logic.leads_to(@theory.rules, link, sign)
    }
  }

  prove every target: List<Fact> {
    if @is_below(target, assumed, is_open) {
      any fact in @evidence.known + target { links.has(fact) }
    }
  } by {
    fewer = target.filter(other => other != assumption)
    prove is_subset(others, fewer) and is_subset(fewer, target) and not is_subset(target, fewer)
    prove not @evidence.is_covered_by(@theory, fewer)
    prove every fact: Fact {
      if holds_in(holds_anyway, fact) { @evidence.predicts(@theory, fewer, fact) }
    }

    backward.adds_nothing_wanted(
      @theory,
      holds,
      holds_anyway,
      wanted.keys(),
      links,
      @evidence.known + target,
      @evidence.known + fewer,
    )
  }

  links.filter(fact => is_open[fact])
}

spec fn Search.is_prediction(self, holds: [Bool], assumed: [Fact]) -> Bool {
  holds.size == @theory.is_assumable.size and every fact: Fact {
    holds_in(holds, fact) == @evidence.predicts(@theory, assumed, fact)
  }
}

// Each is new and open, and every explanation in this branch has one of them.
spec fn Search.are_candidates(self, facts: [Fact], assumed: [Fact], is_open: [Bool]) -> Bool {
  facts.all_distinct(fact => fact)
    and (every fact in facts {
      holds_in(is_open, fact)
        and not assumed.has(fact)
        and @evidence.could_help(@theory, assumed, fact)
    })
    and every target: List<Fact> {
      if @is_below(target, assumed, is_open) {
        any fact in facts { target.has(fact) }
      }
    }
}
