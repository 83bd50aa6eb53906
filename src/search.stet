// Finds the sets of assumptions that explain the evidence, with none to spare.
//
// The search grows a set one assumption at a time. It runs the set forward, takes a sign that's
// still unexplained, and works backward to the assumptions that could help with it. Or, if they're
// fewer, it takes those that could complete a rule that the set has begun. Each is tried in turn,
// and then closed to the branches after it, so that no set is visited twice.
//
// A set may be able to give each sign, and still have no course that fits. Its courses are then
// split until each part lacks a sign, and any assumption that could help with a part is tried.
// Before a deep search, a trial set is used to find such a conflict early.
import ./backward
import ./courses { Branch, Courses, fullest_has_ordinary_effects }
import ./evidence {
  Evidence, allows_part_of_course, harmless_change_fits, limit_is_below_cause_count,
  order_is_ignored, stays_promising,
}
import ./logic {
  Fact, Theory, all_hold_in, holds_in, is_subset, is_within, more_follows, obeys, union_of,
}
import ./minimal

pub data Findings {
  // Each is a set of assumptions in rising order, and the smallest sets come first.
  explanations: List<List<Fact>> = [],
  // A set that might have grown into an explanation was dropped at the size limit.
  is_cut_short: Bool = false,
}

// The set is listed, or else it's over the limit and the findings say that they're cut short.
spec fn Findings.accounts_for(self, target: [Fact], limit: Int) -> Bool {
  (any listed in @explanations { is_subset(listed, target) and is_subset(target, listed) })
    or (@is_cut_short and target.size > limit)
}

// No set is listed twice, even in another order, and none has an assumption twice.
spec fn Findings.has_no_repeats(self) -> Bool {
  every at, assumed in @explanations {
    assumed.all_distinct(fact => fact)
      and every other_at, other in @explanations { other_at == at or not is_subset(assumed, other) }
  }
}

// The size of the smallest explanation that was found, or else the limit.
pub spec fn size_to_match(found: [List<Fact>], limit: Int) -> Int {
  if found.is_empty() { limit } else { found[0].size }
}

type Search {
  courses: Courses,
  limit: Size,
  is_attainable: List<Bool>,  // For each fact, whether all the open assumptions together give it.
}
  claim obeys(@is_attainable, @courses.theory.rules, @courses.root.may_give)
    and all_hold_in(@is_attainable, @courses.evidence.known)

pub fn explain(theory: Theory, evidence: Evidence, limit: Size) -> Findings {
  claim every assumed in result.explanations {
    evidence.has_explanation(theory, assumed) and assumed.size <= limit
  }

  claim every target: List<Fact> {
    if evidence.has_explanation(theory, target) { result.accounts_for(target, limit) }
  }

  claim evidence.needs_at_least(theory, size_to_match(result.explanations, limit))
  claim result.has_no_repeats()
  claim every at in 1..result.explanations.size {
    result.explanations[at - 1].size <= result.explanations[at].size
  }

  // The limit is only blamed if it stopped a promising set from growing.
  claim if result.is_cut_short { evidence.outgrows(theory, limit) }

  // Nor is it blamed for a sign that nothing could explain, or when it covers every cause.
  claim if result.is_cut_short { evidence.can_be_covered(theory) }
  claim if result.is_cut_short { limit < theory.is_assumable.count(is_marked => is_marked) }

  open = evidence.open_assumptions(theory)
  is_open = theory.marks(open)
  courses = Courses(theory, evidence)
  is_attainable = courses.predict(open, courses.root.may_give).holds

  var findings = Findings {}
  Search { courses, limit, is_attainable }.grow([], is_open, edit findings)
  findings.sort()
  prove every listed in findings.explanations {
    every target: List<Fact> {
      if is_subset(listed, target) { listed.size <= target.size }
    }
  } by {
    pigeonhole(listed, fact => fact, target)
  }

  proof limit_is_below_cause_count(evidence, theory, limit)
  findings
}

fn Findings.sort(edit self) {
  claim is_permutation(@explanations, old @explanations) and @is_cut_short == old @is_cut_short
  claim if (old self).has_no_repeats() { @has_no_repeats() }

  // The second sort is stable, so sets of the same size stay in the order of their facts.
  @explanations.sort()
  @explanations.sort_by_int(assumed => assumed.size)
}

// Adds the explanations that consist of `assumed` and any facts that are still open.
fn Search.grow(self, assumed: [Fact], is_open: [Bool], edit findings: Findings) {
  proved require assumed.size <= @limit
  proved require @courses.evidence.is_promising(@courses.theory, assumed)
  proved require @may_try(assumed, is_open)
  proved require @is_sound(findings)
  proved require assumed.all_distinct(fact => fact)
  proved require findings.has_no_repeats()
  proved require every listed in findings.explanations { not @is_below(listed, assumed, is_open) }
  claim @is_sound(findings) and findings.has_no_repeats()
  claim every listed in findings.explanations {
    (old findings).explanations.has(listed) or @is_below(listed, assumed, is_open)
  }

  claim every target: List<Fact> {
    if (old findings).accounts_for(target, @limit) or @is_below(target, assumed, is_open) {
      findings.accounts_for(target, @limit)
    }
  }

  theory = @courses.theory
  evidence = @courses.evidence
  if @courses.any_fits(assumed) {
    if minimal.needs_each(@courses, assumed) {
      sorted = assumed.sorted()

      // Without this step, the proof takes a much longer search.
      proof order_is_ignored(evidence, theory, assumed, sorted)
      findings.explanations.push(sorted)
    }

    return
  }

  // More assumptions only predict more, so they can't mend a conflict that every course has.
  prove every target: List<Fact>, course: List<Bool> {
    if is_subset(assumed, target) and evidence.fits(theory, target, course) {
      evidence.allows(theory, assumed)
    }
  } by {
    allows_part_of_course(evidence, theory, target, course, assumed)
  }

  if evidence.conflict_with(theory, @courses.predict(assumed, []).holds) is not none { return }

  if assumed.size >= @limit {
    if not findings.is_cut_short and @candidates(assumed, is_open).first() is some(fact) {
      prove evidence.could_help(theory, assumed, fact)
      findings.is_cut_short = true
    }

    prove every target: List<Fact> {
      if @is_below(target, assumed, is_open) { target.size > @limit }
    } by {
      // The target explains the signs and this set doesn't.
      prove not is_subset(target, assumed)
      proper_subset_is_smaller(assumed, target)
    }

    return
  }

  var is_still_open = copy is_open
  candidates = @candidates(assumed, is_open)
  for at, fact in candidates {
    // All that has been found is right, and nothing that has a tried candidate has been missed.
    invariant @is_sound(findings) and findings.has_no_repeats()
    invariant every other: Fact {
      holds_in(is_still_open, other)
        == (holds_in(is_open, other) and not candidates[..at].has(other))
    }

    invariant every target: List<Fact> {
      if (old findings).accounts_for(target, @limit)
          or (@is_below(target, assumed, is_open)
            and any tried in candidates[..at] { target.has(tried) }) {
        findings.accounts_for(target, @limit)
      }
    }

    // Each new set has a tried candidate, which is closed to the later branches.
    invariant every listed in findings.explanations {
      (old findings).explanations.has(listed)
        or (@is_below(listed, assumed, is_open)
          and any tried in candidates[..at] { listed.has(tried) })
    }

    proof stays_promising(evidence, theory, assumed, fact)
    is_still_open[fact] = false
    @grow(assumed + [fact], is_still_open, edit findings)
  }
}

spec fn Search.is_sound(self, findings: Findings) -> Bool {
  (every assumed in findings.explanations {
    @courses.evidence.has_explanation(@courses.theory, assumed) and assumed.size <= @limit
  })
    and (not findings.is_cut_short
      or (@courses.evidence.outgrows(@courses.theory, @limit)
        and all_hold_in(@is_attainable, @courses.evidence.seen)))
}

// What has been assumed and what's still open are attainable, and nothing open is ruled out.
spec fn Search.may_try(self, assumed: [Fact], is_open: [Bool]) -> Bool {
  all_hold_in(@is_attainable, assumed) and every fact: Fact {
    if holds_in(is_open, fact) {
      holds_in(@is_attainable, fact) and @courses.evidence.may_assume(@courses.theory, fact)
    }
  }
}

// The target is an explanation that this branch of the search is responsible for.
spec fn Search.is_below(self, target: [Fact], assumed: [Fact], is_open: [Bool]) -> Bool {
  @courses.evidence.has_explanation(@courses.theory, target)
    and is_subset(assumed, target)
    and every fact in target { assumed.has(fact) or holds_in(is_open, fact) }
}

// The target is such an explanation, and this is one of its fitting courses.
spec fn Search.fits_below(
  self,
  target: [Fact],
  course: [Bool],
  assumed: [Fact],
  is_open: [Bool],
) -> Bool {
  opaque

  claim if result {
    is_subset(assumed, target)
      and @courses.evidence.fits(@courses.theory, target, course)
      and all_hold_in(course, assumed)
  }

  @is_below(target, assumed, is_open) and @courses.evidence.fits(@courses.theory, target, course)
}

proof fn proper_subset_is_smaller(part: [Fact], whole: [Fact]) {
  require part.all_distinct(fact => fact) and is_subset(part, whole) and not is_subset(whole, part)
  claim part.size < whole.size

  pigeonhole(part, fact => fact, whole)
}

// Returns open assumptions of which the branch needs at least one, and as few as it can find.
fn Search.candidates(self, assumed: [Fact], is_open: [Bool]) -> List<Fact> {
  proved require @courses.evidence.allows(@courses.theory, assumed) and @may_try(assumed, is_open)
  claim @are_candidates(result, @courses.root, assumed, is_open)
  claim result.is_empty() or all_hold_in(@is_attainable, @courses.evidence.seen)

  var fewest = @candidates_for(@courses.root, assumed, is_open)
  holds = @courses.predict(assumed, @courses.root.may_give).holds
  for fact in assumed {
    if @candidates_to_join(fact, assumed, holds, is_open) is some(facts)
        and facts.size <= fewest.size {
      fewest = facts
    }
  }

  if @is_worth_a_trial(assumed, holds) {
    // This is only a shortcut, so it gets about as many steps as the next two levels would take.
    var steps_left: Int = fewest.size * fewest.size
    facts = @candidates_by_trial(@courses.root, assumed, is_open, edit steps_left)
    if facts.size < fewest.size { fewest = facts }
  }

  fewest
}

// A sign is still missing, there's room for a deep search, and sometimes effects might conflict.
fn Search.is_worth_a_trial(self, assumed: [Fact], holds: [Bool]) -> Bool {
  @limit - assumed.size >= 3
    and not @courses.evidence.is_explained_by(holds)
    and @courses.root.may_give.has(true)
    and @courses.evidence.conflict_with(@courses.theory, @is_attainable) is not none
}

// A conflict that only shows once every sign is covered would be met again in each set that covers
// them. So this splits the courses now, on the conflict that a trial set meets. Each part may then
// have few candidates, or none.
fn Search.candidates_by_trial(
  self,
  branch: Branch,
  assumed: [Fact],
  is_open: [Bool],
  edit steps_left: Int,
) -> List<Fact> {
  proved require @courses.evidence.allows(@courses.theory, assumed) and @may_try(assumed, is_open)
  proved require is_within(branch.may_give, @courses.root.may_give)
  claim @are_candidates(result, branch, assumed, is_open)
  claim result.is_empty() or all_hold_in(@is_attainable, @courses.evidence.seen)

  theory = @courses.theory
  evidence = @courses.evidence
  fact = @trial(branch, assumed, is_open, edit steps_left)
    else return @candidates_for_a_sign(branch, assumed, is_open)

  available = assumed + theory.facts().filter(other => is_open[other])
  var found = List<Fact>()
  parts = branch.parts(theory, evidence, assumed, fact)
  for at, part in parts {
    invariant @cover(found, parts[..at], assumed, is_open)

    narrowed = part.limited_to(theory, evidence, available)
    if narrowed.settled(theory, evidence, assumed) is none { continue }
    found.extend(@candidates_by_trial(narrowed, assumed, is_open, edit steps_left))
  }

  without_repeats(found)
}

// Adds assumptions until the signs are covered, and returns a fact in the conflict that they meet,
// if they do. It takes the causes furthest from a sign, since those have most to go wrong.
fn Search.trial(
  self,
  branch: Branch,
  assumed: [Fact],
  is_open: [Bool],
  edit steps_left: Int,
) -> Fact? {
  proved require @may_try(assumed, is_open) and is_within(branch.may_give, @courses.root.may_give)

  var set = copy assumed
  while steps_left > 0 {
    steps_left -= 1
    match branch.judge(@courses.theory, @courses.evidence, set) {
      :fits(_) | :conflicts => break
      :turns_on(fact) => return fact
      :falls_short(holds) => {
        links = @links_to_a_sign(branch, set, holds)
        set.push(try links.last_where(fact => is_open[fact] and not branch.barred[fact]))
      }
    }
  }

  none
}

// Returns the missing links of the first sign that doesn't hold.
fn Search.links_to_a_sign(self, branch: Branch, assumed: [Fact], holds: [Bool]) -> List<Fact> {
  proved require branch.is_fullest(@courses.theory, @courses.evidence, assumed, holds)
  proved require all_hold_in(@is_attainable, assumed)
    and is_within(branch.may_give, @courses.root.may_give)

  sign = @courses.evidence.seen.first_where(fact => not holds[fact])
    else panic("some sign is unexplained")
  backward.missing_links(
    @courses.theory,
    branch.may_give,
    holds,
    @is_attainable,
    [sign],
    branch.barred,
  )
}

// Returns the open assumptions that could make one of these courses fit.
fn Search.candidates_for(self, branch: Branch, assumed: [Fact], is_open: [Bool]) -> List<Fact> {
  proved require @courses.evidence.allows(@courses.theory, assumed) and @may_try(assumed, is_open)
  proved require is_within(branch.may_give, @courses.root.may_give)
  claim @are_candidates(result, branch, assumed, is_open)
  claim result.is_empty() or all_hold_in(@is_attainable, @courses.evidence.seen)

  match branch.judge(@courses.theory, @courses.evidence, assumed) {
    :fits(_) => panic("a set that fits isn't grown")
    :conflicts => []
    :falls_short(_) if branch == @courses.root => @candidates_for_a_sign(branch, assumed, is_open)
    :falls_short(holds) => @candidates_by_effect(branch, assumed, holds, is_open)
    :turns_on(fact) => {
      var found = List<Fact>()
      parts = branch.parts(@courses.theory, @courses.evidence, assumed, fact)
      for at, part in parts {
        invariant @cover(found, parts[..at], assumed, is_open)

        found.extend(@candidates_for(part, assumed, is_open))
      }

      without_repeats(found)
    }
  }
}

// A conflict has cost these courses a sign. Other causes could give it back, but often by effects
// that would only cost another. So this looks at each such effect before it offers their causes.
fn Search.candidates_by_effect(
  self,
  branch: Branch,
  assumed: [Fact],
  holds: [Bool],
  is_open: [Bool],
) -> List<Fact> {
  proved require branch.is_fullest(@courses.theory, @courses.evidence, assumed, holds)
  proved require @courses.evidence.allows(@courses.theory, assumed) and @may_try(assumed, is_open)
  proved require is_within(branch.may_give, @courses.root.may_give)
  claim @are_candidates(result, branch, assumed, is_open)
  claim result.is_empty() or all_hold_in(@is_attainable, @courses.evidence.seen)

  var rest = copy branch, found = List<Fact>()
  for link in @links_to_a_sign(branch, assumed, holds) {
    invariant every fact in found { @is_candidate(fact, assumed, is_open) }
    invariant found.is_empty() or all_hold_in(@is_attainable, @courses.evidence.seen)
    invariant every target: List<Fact>, course: List<Bool> {
      if @fits_below(target, course, assumed, is_open) and branch.has(@courses.theory, course) {
        rest.has(@courses.theory, course) or any fact in found { target.has(fact) }
      }
    }

    if @courses.is_harmless[link] or not rest.may_give[link] { continue }
    (given, withheld) = rest.split(link)
    if given.without_rivals(@courses.theory, @courses.evidence, assumed) is some(narrowed) {
      found.extend(@candidates_for_a_sign(narrowed, assumed, is_open))
    }

    rest = withheld
  }

  found.extend(@candidates_for_a_sign(rest, assumed, is_open))
  without_repeats(found)
}

fn without_repeats(facts: [Fact]) -> List<Fact> {
  claim result.all_distinct(fact => fact) and is_subset(facts, result) and is_subset(result, facts)

  Set.of(facts).keys()
}

// Returns the open assumptions that could help with the unexplained sign that has fewest of them.
fn Search.candidates_for_a_sign(
  self,
  branch: Branch,
  assumed: [Fact],
  is_open: [Bool],
) -> List<Fact> {
  proved require @courses.evidence.allows(@courses.theory, assumed) and @may_try(assumed, is_open)
  proved require is_within(branch.may_give, @courses.root.may_give)
  claim @are_candidates(result, branch, assumed, is_open)
  claim result.is_empty() or all_hold_in(@is_attainable, @courses.evidence.seen)

  theory = @courses.theory
  evidence = @courses.evidence
  fullest = branch.fullest(theory, evidence, assumed)
  holds = fullest.holds
  if fullest.blocked is not none {
    settled = branch.settled(theory, evidence, assumed) else return []
    proof fullest_has_ordinary_effects(branch, theory, evidence, assumed, holds, settled)
  }

  prove every fact: Fact {
    if evidence.predicts(theory, assumed, fact) { holds_in(holds, fact) }
  }

  var fewest: List<Fact>? = none
  for at, sign in evidence.seen {
    invariant all_hold_in(@is_attainable, evidence.seen[..at])
      or (fewest is some(best) and best.is_empty())
    invariant if fewest is some(best) { @are_candidates(best, branch, assumed, is_open) }

    if holds[sign] { continue }
    links =
      backward.missing_links(theory, branch.may_give, holds, @is_attainable, [sign], branch.barred)
    candidates = links.filter(fact => is_open[fact])
    prove every target: List<Fact>, course: List<Bool> {
      if @fits_below(target, course, assumed, is_open) and branch.has(theory, course) {
        any fact in candidates { target.has(fact) }
      }
    } by {
      backward.some_link_is_given(
        theory,
        branch.may_give,
        branch.barred,
        links,
        evidence.known + target,
        course,
        sign,
      )
    }

    if fewest is some(best) and best.size <= candidates.size { continue }
    fewest = candidates
  }

  fewest else panic("some sign is unexplained")
}

// An assumption that no seen sign depends on is one to spare, unless others complete a rule that it
// has begun. Returns the open assumptions that could, or none if a sign may depend on it.
fn Search.candidates_to_join(
  self,
  assumption: Fact,
  assumed: [Fact],
  holds: [Bool],
  is_open: [Bool],
) -> List<Fact>? {
  proved require @courses.evidence.is_prediction(
    @courses.theory, assumed, @courses.root.may_give, holds,
  )
  proved require @courses.evidence.allows(@courses.theory, assumed) and @may_try(assumed, is_open)
  proved require assumed.has(assumption)
  claim if result is some(facts) { @are_candidates(facts, @courses.root, assumed, is_open) }

  theory = @courses.theory
  evidence = @courses.evidence
  others = assumed.filter(other => other != assumption)
  holds_anyway = @courses.predict(others, @courses.is_harmless).holds
  if evidence.seen.any(sign => holds[sign] and not holds_anyway[sign]) { return none }

  gives = @courses.root.may_give
  wanted = backward.all_causes(theory, evidence.seen.filter(sign => not holds[sign]))
  partners = backward.missing_partners(theory, gives, holds, holds_anyway, @is_attainable, wanted)
  links = backward.missing_links(theory, gives, holds, @is_attainable, partners)
  prove is_subset(links, wanted.keys())
  prove every link in links {
    any sign in evidence.seen {
      not holds_in(holds, sign) and logic.leads_to(theory.rules, link, sign)
    }
  }

  prove every target: List<Fact>, course: List<Bool> {
    if @fits_below(target, course, assumed, is_open) {
      any fact in evidence.known + target { links.has(fact) }
    }
  } by {
    prove evidence.needs_all_of(theory, target) and @courses.root.has(theory, course)
    fewer = target.filter(other => other != assumption)
    prove is_subset(others, fewer) and is_subset(fewer, target) and not is_subset(target, fewer)
    prove not evidence.can_fit(theory, fewer)
    prove holds_in(holds, assumption)
    fits_without_links(
      evidence,
      theory,
      @courses.is_harmless,
      gives,
      others,
      holds,
      holds_anyway,
      wanted.keys(),
      links,
      target,
      course,
      fewer,
    )
  }

  prove every fact: Fact {
    if evidence.predicts(theory, assumed, fact) { holds_in(holds, fact) }
  } by {
    more_follows(theory.rules, evidence.known + assumed, [], evidence.known + assumed, gives)
  }

  prove all_hold_in(holds, evidence.known + assumed)
  candidates = links.filter(fact => is_open[fact])
  prove every fact in candidates { @is_candidate(fact, assumed, is_open) }
  prove every target: List<Fact>, course: List<Bool> {
    if @fits_below(target, course, assumed, is_open) {
      any fact in candidates { target.has(fact) }
    }
  } by {
    prove every fact in target { assumed.has(fact) or holds_in(is_open, fact) }
    prove any fact in target { links.has(fact) }
  }

  candidates
}

spec fn Search.is_candidate(self, fact: Fact, assumed: [Fact], is_open: [Bool]) -> Bool {
  holds_in(is_open, fact)
    and not assumed.has(fact)
    and @courses.evidence.could_help(@courses.theory, assumed, fact)
}

// Each is new and open, and every explanation below this set has one of them, if it fits by one of
// these courses.
spec fn Search.are_candidates(
  self,
  facts: [Fact],
  branch: Branch,
  assumed: [Fact],
  is_open: [Bool],
) -> Bool {
  facts.all_distinct(fact => fact)
    and (every fact in facts { @is_candidate(fact, assumed, is_open) })
    and every target: List<Fact>, course: List<Bool> {
      if @fits_below(target, course, assumed, is_open) and branch.has(@courses.theory, course) {
        any fact in facts { target.has(fact) }
      }
    }
}

// The same holds for each of these parts, though a candidate may be repeated.
spec fn Search.cover(
  self,
  facts: [Fact],
  parts: [Branch],
  assumed: [Fact],
  is_open: [Bool],
) -> Bool {
  (every fact in facts { @is_candidate(fact, assumed, is_open) })
    and (facts.is_empty() or all_hold_in(@is_attainable, @courses.evidence.seen))
    and every target: List<Fact>, course: List<Bool> {
      if @fits_below(target, course, assumed, is_open)
          and (any part in parts { part.has(@courses.theory, course) }) {
        any fact in facts { target.has(fact) }
      }
    }
}

// The target has only facts that already hold, beyond those in `fewer`. It can do without them, if
// it has none of the links that would complete a rule which they've begun.
proof fn fits_without_links(
  evidence: Evidence,
  theory: Theory,
  is_harmless: [Bool],
  gives: [Bool],
  others: [Fact],
  holds: [Bool],
  holds_anyway: [Bool],
  wanted: [Fact],
  links: [Fact],
  target: [Fact],
  course: [Bool],
  fewer: [Fact],
) {
  require evidence.are_harmless(theory, is_harmless)
  require evidence.fits(theory, target, course), logic.gives_only(theory.rules, course, gives)
  require is_subset(others, fewer), is_subset(fewer, target)
  require every fact in target { fewer.has(fact) or holds_in(holds, fact) }
  require evidence.is_prediction(theory, others, is_harmless, holds_anyway)
  require every sign in evidence.seen {
    if holds_in(holds, sign) { holds_in(holds_anyway, sign) } else { wanted.has(sign) }
  }

  require logic.has_its_causes(theory.rules, wanted),
    backward.is_cut_off(theory.rules, gives, [], links)
  require every rule in theory.rules {
    if wanted.has(rule.effect) and backward.is_begun(rule, holds, holds_anyway) {
      backward.needs_one_of(rule, gives, links)
    }
  }

  claim evidence.can_fit(theory, fewer) or any fact in evidence.known + target { links.has(fact) }

  known = evidence.known
  generous = union_of(course, is_harmless)
  harmless_change_fits(evidence, theory, is_harmless, target, course, fewer)
  backward.adds_nothing_wanted(
    theory,
    course,
    generous,
    holds,
    holds_anyway,
    wanted,
    links,
    known + target,
    known + fewer,
  )
}
