// Finds the sets of assumptions that explain the evidence, with none to spare.
//
// The search grows a set one assumption at a time, until it fits, conflicts or reaches the limit.
// It only adds candidates, which are assumptions that could help with a sign that's unexplained.
// Each is tried in turn, and then closed to the later ones, so that no set is visited twice.
part search/candidates, search/shortcuts

import ./backward
import ./courses { Branch, Courses, fullest_has_ordinary_effects }
import ./evidence {
  Evidence, allows_part_of_course, harmless_change_fits, limit_is_below_cause_count,
  order_is_ignored, stays_promising,
}
import ./logic {
  Fact, Theory, all_hold_in, holds_in, is_subset, is_within, more_follows, obeys, union_of,
}
import ./minimal

pub data Findings {
  // Each is a set of assumptions in rising order, and the smallest sets come first.
  explanations: List<List<Fact>> = [],
  // A set that might have grown into an explanation was dropped at the size limit.
  is_cut_short: Bool = false,
}

// If so, there's no explanation of any size.
pub fn Findings.is_complete_and_empty(self) -> Bool {
  not @is_cut_short and @explanations.is_empty()
}

// The set is listed, or else it's over the limit and the findings say that they're cut short.
spec fn Findings.accounts_for(self, target: [Fact], limit: Int) -> Bool {
  (any listed in @explanations { is_subset(listed, target) and is_subset(target, listed) })
    or (@is_cut_short and target.size > limit)
}

// No set is listed twice, even in another order, and none has an assumption twice.
spec fn Findings.has_no_repeats(self) -> Bool {
  every at, assumed in @explanations {
    assumed.all_distinct(fact => fact)
      and every other_at, other in @explanations { other_at == at or not is_subset(assumed, other) }
  }
}

fn Findings.sort(edit self) {
  claim is_permutation(@explanations, old @explanations) and @is_cut_short == old @is_cut_short
  claim if (old self).has_no_repeats() { @has_no_repeats() }

  // The second sort is stable, so sets of the same size stay in the order of their facts.
  @explanations.sort()
  @explanations.sort_by_int(assumed => assumed.size)
}

// The size of the smallest explanation that was found, or else the limit.
pub spec fn size_to_match(found: [List<Fact>], limit: Int) -> Int {
  if found.is_empty() { limit } else { found[0].size }
}

type Search {
  courses: Courses,
  limit: Size,
  is_attainable: List<Bool>,  // For each fact, whether all the open assumptions together give it.
}
  claim obeys(@is_attainable, @courses.theory.rules, @courses.root.may_give)
    and all_hold_in(@is_attainable, @courses.evidence.known)

pub fn explain(theory: Theory, evidence: Evidence, limit: Size) -> Findings {
  claim every assumed in result.explanations {
    evidence.has_explanation(theory, assumed) and assumed.size <= limit
  }

  claim every target: List<Fact> {
    if evidence.has_explanation(theory, target) { result.accounts_for(target, limit) }
  }

  claim evidence.needs_at_least(theory, size_to_match(result.explanations, limit))
  claim result.has_no_repeats()
  claim every at in 1..result.explanations.size {
    result.explanations[at - 1].size <= result.explanations[at].size
  }

  // The limit is only blamed if it stopped a promising set from growing.
  claim if result.is_cut_short { evidence.outgrows(theory, limit) }

  // Nor is it blamed for a sign that nothing could explain, or when it covers every cause.
  claim if result.is_cut_short { evidence.can_be_covered(theory) }
  claim if result.is_cut_short { limit < theory.is_assumable.count(is_marked => is_marked) }

  open = evidence.open_assumptions(theory)
  is_open = theory.marks(open)
  courses = Courses(theory, evidence)
  is_attainable = courses.predict(open, courses.root.may_give).holds

  var findings = Findings {}
  Search { courses, limit, is_attainable }.grow([], is_open, edit findings)
  findings.sort()
  prove every listed in findings.explanations {
    every target: List<Fact> {
      if is_subset(listed, target) { listed.size <= target.size }
    }
  } by {
    pigeonhole(listed, fact => fact, target)
  }

  proof limit_is_below_cause_count(evidence, theory, limit)
  findings
}

// Adds the explanations that consist of `assumed` and any facts that are still open.
fn Search.grow(self, assumed: [Fact], is_open: [Bool], edit findings: Findings) {
  proved require assumed.size <= @limit
  proved require @courses.evidence.is_promising(@courses.theory, assumed)
  proved require @may_try(assumed, is_open)
  proved require @is_sound(findings)
  proved require assumed.all_distinct(fact => fact)
  proved require findings.has_no_repeats()
  proved require every listed in findings.explanations { not @is_below(listed, assumed, is_open) }
  claim @is_sound(findings) and findings.has_no_repeats()
  claim every listed in findings.explanations {
    (old findings).explanations.has(listed) or @is_below(listed, assumed, is_open)
  }

  claim every target: List<Fact> {
    if (old findings).accounts_for(target, @limit) or @is_below(target, assumed, is_open) {
      findings.accounts_for(target, @limit)
    }
  }

  theory = @courses.theory
  evidence = @courses.evidence
  if @courses.any_fits(assumed) {
    if minimal.needs_each(@courses, assumed) {
      sorted = assumed.sorted()

      // Without this step, the proof takes a much longer search.
      proof order_is_ignored(evidence, theory, assumed, sorted)
      findings.explanations.push(sorted)
    }

    return
  }

  // More assumptions only predict more, so they can't mend a conflict that every course has.
  prove every target: List<Fact>, course: List<Bool> {
    if is_subset(assumed, target) and evidence.fits(theory, target, course) {
      evidence.allows(theory, assumed)
    }
  } by {
    allows_part_of_course(evidence, theory, target, course, assumed)
  }

  if evidence.conflict_with(theory, @courses.predict(assumed, []).holds) is not none { return }

  if assumed.size >= @limit {
    if not findings.is_cut_short and @candidates(assumed, is_open).first() is some(fact) {
      prove evidence.could_help(theory, assumed, fact)
      findings.is_cut_short = true
    }

    prove every target: List<Fact> {
      if @is_below(target, assumed, is_open) { target.size > @limit }
    } by {
      // The target explains the signs and this set doesn't.
      prove not is_subset(target, assumed)
      proper_subset_is_smaller(assumed, target)
    }

    return
  }

  var is_still_open = copy is_open
  candidates = @candidates(assumed, is_open)
  for at, fact in candidates {
    // All that has been found is right, and nothing that has a tried candidate has been missed.
    invariant @is_sound(findings) and findings.has_no_repeats()
    invariant every other: Fact {
      holds_in(is_still_open, other)
        == (holds_in(is_open, other) and not candidates[..at].has(other))
    }

    invariant every target: List<Fact> {
      if (old findings).accounts_for(target, @limit)
          or (@is_below(target, assumed, is_open)
            and any tried in candidates[..at] { target.has(tried) }) {
        findings.accounts_for(target, @limit)
      }
    }

    // Each new set has a tried candidate, which is closed to the later branches.
    invariant every listed in findings.explanations {
      (old findings).explanations.has(listed)
        or (@is_below(listed, assumed, is_open)
          and any tried in candidates[..at] { listed.has(tried) })
    }

    proof stays_promising(evidence, theory, assumed, fact)
    is_still_open[fact] = false
    @grow(assumed + [fact], is_still_open, edit findings)
  }
}

spec fn Search.is_sound(self, findings: Findings) -> Bool {
  (every assumed in findings.explanations {
    @courses.evidence.has_explanation(@courses.theory, assumed) and assumed.size <= @limit
  })
    and (not findings.is_cut_short
      or (@courses.evidence.outgrows(@courses.theory, @limit)
        and all_hold_in(@is_attainable, @courses.evidence.seen)))
}

// What has been assumed and what's still open are attainable, and nothing open is ruled out.
spec fn Search.may_try(self, assumed: [Fact], is_open: [Bool]) -> Bool {
  all_hold_in(@is_attainable, assumed) and every fact: Fact {
    if holds_in(is_open, fact) {
      holds_in(@is_attainable, fact) and @courses.evidence.may_assume(@courses.theory, fact)
    }
  }
}

// The target is an explanation that consists of `assumed` and facts that are still open.
spec fn Search.is_below(self, target: [Fact], assumed: [Fact], is_open: [Bool]) -> Bool {
  @courses.evidence.has_explanation(@courses.theory, target)
    and is_subset(assumed, target)
    and every fact in target { assumed.has(fact) or holds_in(is_open, fact) }
}

proof fn proper_subset_is_smaller(part: [Fact], whole: [Fact]) {
  require part.all_distinct(fact => fact) and is_subset(part, whole) and not is_subset(whole, part)
  claim part.size < whole.size

  pigeonhole(part, fact => fact, whole)
}
