// Decides what to say about the unknown circumstances: which explanations each would open, which to
// list, and which to ask about. They're tried one at a time.
import ./backward
import ./courses { Courses }
import ./evidence { Evidence, fits_within, same_set_fits, smallest_fit_explains }
import ./logic { Fact, Theory, all_hold_in, has_its_causes, holds_in, is_subset, obeys }
import ./question
import ./rulebook { Rulebook }
import ./search

// A circumstance, the first of the explanations that it opens, and how many it opens.
pub data Prospect { circumstance: Fact, first: List<Fact>, count: Size }

// `found` is what the search found within the limit. The result is in the order of the facts.
pub fn find(
  theory: Theory,
  evidence: Evidence,
  found: [List<Fact>],
  limit: Size,
) -> List<Prospect> {
  proved require evidence.needs_at_least(theory, search.size_to_match(found, limit))
  claim every prospect in result {
    evidence.is_unknown_circumstance(theory, prospect.circumstance)
      and is_new(theory, evidence, evidence.knowing(prospect.circumstance), prospect.first)
      and is_small_enough(prospect.first, found, limit)
  }

  // None that opens an explanation is left out, and it opens none smaller than its first.
  claim every fact: Fact, target: List<Fact> {
    if evidence.is_unknown_circumstance(theory, fact)
        and is_new(theory, evidence, evidence.knowing(fact), target)
        and is_small_enough(target, found, limit) {
      any prospect in result {
        prospect.circumstance == fact and prospect.first.size <= target.size
      }
    }
  }

  most = if found.first() is some(smallest) { smallest.size } else { limit }
  relevant = backward.all_causes(theory, evidence.seen)
  var prospects = List<Prospect>()
  unknown = evidence.unknown_circumstances(theory)
  for at, circumstance in unknown {
    invariant every fact: Fact, target: List<Fact> {
      if unknown[..at].has(fact)
          and is_new(theory, evidence, evidence.knowing(fact), target)
          and target.size <= most {
        any prospect in prospects {
          prospect.circumstance == fact and prospect.first.size <= target.size
        }
      }
    }

    supposed = evidence.knowing(circumstance)
    if not relevant.has(circumstance) {
      proof irrelevant_opens_none(theory, evidence, supposed, relevant.keys(), circumstance, most)
      continue
    }

    opened = new_explanations(theory, evidence, supposed, most)
    if opened.first() is some(first) {
      prospects.push(Prospect { circumstance, first, count: opened.size })
    }
  }

  prospects
}

// Without the circumstance, no set smaller than `most` fits. So one of that size which fits has
// been found already.
fn new_explanations(
  theory: Theory,
  before: Evidence,
  after: Evidence,
  most: Size,
) -> List<List<Fact>> {
  proved require before.needs_at_least(theory, most)
  claim every assumed in result {
    is_new(theory, before, after, assumed) and assumed.size <= most
  }

  claim every target: List<Fact> {
    if is_new(theory, before, after, target) and target.size <= most {
      any listed in result { listed.size <= target.size }
    }
  }

  claim every listed in result { result[0].size <= listed.size }

  all = search.explain(theory, after, most).explanations
  proof new_ones_need_it(theory, before, after, most)

  prove every listed in all {
    every target: List<Fact> {
      if is_subset(listed, target)
          and is_subset(target, listed)
          and before.can_fit(theory, listed) {
        before.can_fit(theory, target)
      }
    }
  } by {
    same_set_fits(before, theory, listed, target)
  }

  courses = Courses(theory, before)
  all.filter(assumed => not courses.any_fits(assumed))
}

// Returns the unknown circumstances that bear on the signs, or would refute an explanation.
// `relevant` is all that a chain of rules could use on the way to a seen sign.
pub fn circumstances_to_list(
  courses: Courses,
  relevant: Set<Fact>,
  explanations: [List<Fact>],
) -> List<Fact> {
  proved require courses.evidence.can_fit_each(courses.theory, explanations)
  claim every fact in result {
    courses.evidence.is_unknown_circumstance(courses.theory, fact)
  }

  claim every fact: Fact {
    if courses.evidence.is_unknown_circumstance(courses.theory, fact)
        and question.refuted_by_yes(courses, explanations, fact) > 0 {
      result.has(fact)
    }
  }

  // One that shares an exclusion with a relevant fact bears on the signs too. It could block a way
  // to them, even if no explanation that was found takes that way.
  var wanted = copy relevant
  for exclusion in courses.theory.exclusions {
    if exclusion.facts.any(fact => relevant.has(fact)) { wanted.extend(exclusion.facts) }
  }

  unknown = courses.evidence.unknown_circumstances(courses.theory)
  others = unknown.filter(fact => not wanted.has(fact))
  refuted = question.count_refuted(courses, explanations, others)
  unknown.filter(fact => wanted.has(fact) or refuted[fact] > 0)
}

// Returns the circumstance that opens the smallest explanation, of those that can be asked about.
pub fn best_to_ask(book: Rulebook, evidence: Evidence, prospects: [Prospect]) -> Fact? {
  claim (result is none)
    == every prospect in prospects { not can_ask(book, evidence, prospect.circumstance) }

  claim if result is some(fact) {
    can_ask(book, evidence, fact) and any chosen in prospects {
      chosen.circumstance == fact and every other in prospects {
        if can_ask(book, evidence, other.circumstance) { chosen.first.size <= other.first.size }
      }
    }
  }

  askable = prospects.filter(prospect => {
    not book.is_hidden(prospect.circumstance) and not evidence.mentions(prospect.circumstance)
  })

  askable.min_by(
    prospect => (prospect.first.size, book.wording(prospect.circumstance) is none)
  )?.circumstance
}

spec fn is_new(theory: Theory, before: Evidence, after: Evidence, assumed: [Fact]) -> Bool {
  after.has_explanation(theory, assumed) and not before.has_explanation(theory, assumed)
}

spec fn is_small_enough(assumed: [Fact], found: [List<Fact>], limit: Int) -> Bool {
  if found.is_empty() { assumed.size <= limit } else { assumed.size <= found[0].size }
}

spec fn can_ask(book: Rulebook, evidence: Evidence, fact: Fact) -> Bool {
  not book.hides(fact) and question.is_unasked(evidence, fact)
}

// What a circumstance is said to explain is found, at the same limit, once it's known.
pub proof fn promise_is_kept(theory: Theory, evidence: Evidence, limit: Size) {
  claim if search.explain(theory, evidence, limit) returns now
      and find(theory, evidence, now.explanations, limit) returns prospects {
    every prospect in prospects {
      if evidence.knowing(prospect.circumstance) returns answered
          and search.explain(theory, answered, limit) returns later {
        any listed in later.explanations {
          is_subset(listed, prospect.first) and is_subset(prospect.first, listed)
        }
      }
    }
  }
}

// A small explanation is only new if it needs the added fact to fit. A larger one may be new
// because that fact rules out a part of it.
proof fn new_ones_need_it(theory: Theory, before: Evidence, after: Evidence, most: Size) {
  require before.needs_at_least(theory, most)
  claim every assumed: List<Fact> {
    if after.has_explanation(theory, assumed)
        and assumed.size <= most
        and before.can_fit(theory, assumed) {
      before.has_explanation(theory, assumed)
    }
  } by {
    smallest_fit_explains(before, theory, assumed)
  }
}

proof fn irrelevant_opens_none(
  theory: Theory,
  before: Evidence,
  after: Evidence,
  relevant: [Fact],
  fact: Fact,
  most: Size,
) {
  require has_its_causes(theory.rules, relevant) and is_subset(before.seen, relevant)
  require fact < theory.is_assumable.size and not relevant.has(fact)
  require after.known == before.known + [fact]
  require after.seen == before.seen and after.absent == before.absent
  require before.needs_at_least(theory, most)
  claim every assumed: List<Fact> {
    if assumed.size <= most { not is_new(theory, before, after, assumed) }
  }

  new_ones_need_it(theory, before, after, most)
  prove every assumed: List<Fact>, course: List<Bool> {
    if after.fits(theory, assumed, course) { before.can_fit(theory, assumed) }
  } by {
    // Even if all that isn't relevant held, no more of the signs would.
    prove every world: List<Bool> {
      if obeys(world, theory.rules, course) and all_hold_in(world, before.known + assumed) {
        all_hold_in(world, before.seen)
      }
    } by {
      fuller = range_list(0, max(world.size, theory.is_assumable.size))
        .map(other => not relevant.has(other) or holds_in(world, other))
      prove obeys(fuller, theory.rules, course) and all_hold_in(fuller, after.known + assumed)
    }

    fits_within(before, theory, assumed, course, course)
  }
}
