// Chooses the candidates: the assumptions to try adding to a set that doesn't fit yet.
//
// Two functions are enough to find every explanation. `causes_of_a_sign` works backward from a sign
// that the set lacks. But a set may be able to give each sign, and still have no course that fits.
// So `causes_of_a_fit` splits its courses until each part lacks a sign, and takes any assumption
// that could help with a part. The `narrow_` functions are shortcuts, in shortcuts.stet.
part of search

// Returns open assumptions of which the set needs at least one, and as few as it can find.
fn Search.candidates(self, assumed: [Fact], is_open: [Bool]) -> List<Fact> {
  proved require @courses.evidence.allows(@courses.theory, assumed) and @may_try(assumed, is_open)
  claim @are_candidates(result, @courses.root, assumed, is_open)
  claim result.is_empty() or all_hold_in(@is_attainable, @courses.evidence.seen)

  var fewest = @causes_of_a_fit(@courses.root, assumed, is_open)
  holds = @courses.predict(assumed, @courses.root.may_give).holds
  for fact in assumed {
    if @narrow_to_partners(fact, assumed, holds, is_open) is some(facts)
        and facts.size <= fewest.size {
      fewest = facts
    }
  }

  if @is_worth_a_trial(assumed, holds) {
    // This is only a shortcut, so it gets about as many steps as the next two levels would take.
    var steps_left: Int = fewest.size * fewest.size
    facts = @narrow_by_trial(@courses.root, assumed, is_open, edit steps_left)
    if facts.size < fewest.size { fewest = facts }
  }

  fewest
}

// Returns the open assumptions that could make one of these courses fit.
fn Search.causes_of_a_fit(self, branch: Branch, assumed: [Fact], is_open: [Bool]) -> List<Fact> {
  proved require @courses.evidence.allows(@courses.theory, assumed) and @may_try(assumed, is_open)
  proved require is_within(branch.may_give, @courses.root.may_give)
  claim @are_candidates(result, branch, assumed, is_open)
  claim result.is_empty() or all_hold_in(@is_attainable, @courses.evidence.seen)

  match branch.judge(@courses.theory, @courses.evidence, assumed) {
    :fits(_) => panic("a set that fits isn't grown")
    :conflicts => []
    // The shortcut is for a sign that was lost to a conflict. The root hasn't been split on one, so
    // its sign just lacks a cause. Narrowing here too would change which searches are cut short.
    :falls_short(_) if branch == @courses.root => @causes_of_a_sign(branch, assumed, is_open)
    :falls_short(holds) => @narrow_by_effect(branch, assumed, holds, is_open)
    :turns_on(fact) => {
      parts = branch.parts(@courses.theory, @courses.evidence, assumed, fact)
      across(parts, part => @causes_of_a_fit(part, assumed, is_open))
    }
  }
}

// Joins the candidates that are chosen for each part of a branch.
inline fn across(parts: [Branch], choose: fn(Branch) -> List<Fact>) -> List<Fact> {
  match parts {
    [] => []
    [only] => choose(only)
    [having, lacking] => without_repeats(choose(having) + choose(lacking))
    else => panic("a branch is only split in two")
  }
}

// Returns the open assumptions that could help with the unexplained sign that has fewest of them.
fn Search.causes_of_a_sign(self, branch: Branch, assumed: [Fact], is_open: [Bool]) -> List<Fact> {
  proved require @courses.evidence.allows(@courses.theory, assumed) and @may_try(assumed, is_open)
  proved require is_within(branch.may_give, @courses.root.may_give)
  claim @are_candidates(result, branch, assumed, is_open)
  claim result.is_empty() or all_hold_in(@is_attainable, @courses.evidence.seen)

  theory = @courses.theory
  evidence = @courses.evidence
  fullest = branch.fullest(theory, evidence, assumed)
  holds = fullest.holds
  if fullest.blocked is not none {
    settled = branch.settled(theory, evidence, assumed) else return []
    proof fullest_has_ordinary_effects(branch, theory, evidence, assumed, holds, settled)
  }

  prove every fact: Fact {
    if evidence.predicts(theory, assumed, fact) { holds_in(holds, fact) }
  }

  var fewest: List<Fact>? = none
  for at, sign in evidence.seen {
    invariant all_hold_in(@is_attainable, evidence.seen[..at])
      or (fewest is some(best) and best.is_empty())
    invariant if fewest is some(best) { @are_candidates(best, branch, assumed, is_open) }

    if holds[sign] { continue }
    links =
      backward.missing_links(theory, branch.may_give, holds, @is_attainable, [sign], branch.barred)
    candidates = links.filter(fact => is_open[fact])
    prove every target: List<Fact>, course: List<Bool> {
      if @fits_below(target, course, assumed, is_open) and branch.has(theory, course) {
        any fact in candidates { target.has(fact) }
      }
    } by {
      backward.some_link_is_given(
        theory,
        branch.may_give,
        branch.barred,
        links,
        evidence.known + target,
        course,
        sign,
      )
    }

    if fewest is some(best) and best.size <= candidates.size { continue }
    fewest = candidates
  }

  fewest else panic("some sign is unexplained")
}

fn without_repeats(facts: [Fact]) -> List<Fact> {
  claim result.all_distinct(fact => fact) and is_subset(facts, result) and is_subset(result, facts)

  Set.of(facts).keys()
}

spec fn Search.is_candidate(self, fact: Fact, assumed: [Fact], is_open: [Bool]) -> Bool {
  holds_in(is_open, fact)
    and not assumed.has(fact)
    and @courses.evidence.could_help(@courses.theory, assumed, fact)
}

// Each is new and open, and every explanation below this set has one of them, if it fits by one of
// these courses.
spec fn Search.are_candidates(
  self,
  facts: [Fact],
  branch: Branch,
  assumed: [Fact],
  is_open: [Bool],
) -> Bool {
  facts.all_distinct(fact => fact)
    and (every fact in facts { @is_candidate(fact, assumed, is_open) })
    and every target: List<Fact>, course: List<Bool> {
      if @fits_below(target, course, assumed, is_open) and branch.has(@courses.theory, course) {
        any fact in facts { target.has(fact) }
      }
    }
}

// The target is such an explanation, and this is one of its fitting courses.
spec fn Search.fits_below(
  self,
  target: [Fact],
  course: [Bool],
  assumed: [Fact],
  is_open: [Bool],
) -> Bool {
  opaque

  claim if result {
    is_subset(assumed, target)
      and @courses.evidence.fits(@courses.theory, target, course)
      and all_hold_in(course, assumed)
  }

  @is_below(target, assumed, is_open) and @courses.evidence.fits(@courses.theory, target, course)
}
