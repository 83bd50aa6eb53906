// Chooses the observation that best separates the explanations.
//
// A yes keeps the explanations that have a fitting course with the fact, and a no keeps those that
// have one without it. With sometimes rules, both answers may keep the same explanation. There are
// three kinds of question, and each is only asked if there's none of the kinds before it.
// 1. Either answer leaves fewer explanations. The best leaves fewest after its worse answer.
// 2. Only one answer helps, since the other keeps them all. The best keeps nearest to half.
// 3. The fact is in none of their courses, or in all of them. It still separates them if a yes
//    would refute some, and failing that, it tests them all at once.
import ./courses { Courses }
import ./evidence { Evidence, fits_within, harmless_change_fits }
import ./logic { Fact, Theory, all_hold_in, holds_in, is_subset, union_of }
import ./outlook { Outlook }
import ./search

// `observable` is in order of preference, which settles a tie. If nothing separates the
// explanations, this returns a fact that still puts them all to a test.
pub fn next_question(courses: Courses, explanations: [List<Fact>], observable: [Fact]) -> Fact? {
  proved require courses.evidence.can_fit_each(courses.theory, explanations)
  claim (result is none) == every fact in observable {
    not is_unasked(courses.evidence, fact) or not is_a_test(courses, explanations, fact)
  }

  claim if result is some(chosen) {
    observable.has(chosen)
      and is_unasked(courses.evidence, chosen)
      and is_a_test(courses, explanations, chosen)
      and every other in observable {
        if is_unasked(courses.evidence, other) {
          larger_side(courses, explanations, chosen) <= larger_side(courses, explanations, other)
        }
      }
  }

  // Its two answers never both keep every explanation.
  claim if result is some(chosen) {
    kept_by_yes(courses, explanations, chosen) < explanations.size
      or kept_by_no(courses, explanations, chosen) < explanations.size
  }

  // If any answer could tell the explanations apart, an answer to this question can.
  claim every other in observable {
    if is_unasked(courses.evidence, other) and separates(courses, explanations, other) {
      result is some(chosen) and separates(courses, explanations, chosen)
    }
  }

  // What follows from the case by itself tests no assumption, so it's the last resort.
  claim if result is some(chosen)
      and courses.evidence.predicts(courses.theory, courses.evidence.seen, chosen)
      and not separates(courses, explanations, chosen) {
    every other in observable {
      if is_unasked(courses.evidence, other) and is_a_test(courses, explanations, other) {
        courses.evidence.predicts(courses.theory, courses.evidence.seen, other)
      }
    }
  }

  unasked = observable.filter(fact => not courses.evidence.mentions(fact))
  kept = count_kept(courses, explanations)

  // Each explanation is kept by one answer at least.
  prove every fact in unasked {
    kept_by_yes(courses, explanations, fact) + kept_by_no(courses, explanations, fact) >= kept.total
  } by {
    some_answer_keeps_each(courses, explanations, fact)
  }

  if best_if_either_answer_helps(unasked, kept) is some(fact) { return fact }
  if best_if_one_answer_helps(unasked, kept) is some(fact) { return fact }

  // What they can all give conflicts with none of them.
  theory = courses.theory
  evidence = courses.evidence
  prove every fact in unasked {
    if kept.by_yes[fact] == kept.total { refuted_by_yes(courses, explanations, fact) == 0 }
  } by {
    prove every assumed in explanations { evidence.can_fit(theory, assumed + [fact]) } by {
      possible_fact_fits(theory, evidence, assumed, fact)
    }
  }

  refuted = count_refuted(courses, explanations, unasked.filter(fact => kept.by_yes[fact] == 0))
  is_foregone = evidence.predict(theory, evidence.seen).holds
  best_remaining_test(unasked, kept, refuted, is_foregone)
}

// For each fact, how many of the explanations each answer keeps.
data KeptCounts { total: Size, by_yes: List<Int>, by_no: List<Int> }

fn KeptCounts.by_worse_answer(self, fact: Fact) -> Int { max(@by_yes[fact], @by_no[fact]) }

fn KeptCounts.by_better_answer(self, fact: Fact) -> Int { min(@by_yes[fact], @by_no[fact]) }

fn best_if_either_answer_helps(facts: [Fact], kept: KeptCounts) -> Fact? {
  facts
    .filter(fact => kept.by_worse_answer(fact) < kept.total)
    .min_by(fact => (kept.by_worse_answer(fact), kept.by_better_answer(fact)))
}

fn best_if_one_answer_helps(facts: [Fact], kept: KeptCounts) -> Fact? {
  facts
    .filter(fact => 0 < kept.by_better_answer(fact) < kept.total)
    .min_by(fact => (kept.total - 2 * kept.by_better_answer(fact)).abs())
}

// How poor a question of the third kind is. The first field that differs decides, and false wins.
data Weakness {
  larger_group: Int,    // Of the explanations that a yes refutes, and those that it doesn't.
  is_foregone: Bool,    // It follows from the case by itself, so it tests no assumption.
  is_unexpected: Bool,  // No explanation could give it.
}

Weakness is Ordered

fn best_remaining_test(
  facts: [Fact],
  kept: KeptCounts,
  refuted: [Int],
  is_foregone: [Bool],
) -> Fact? {
  tests = facts.filter(fact => kept.by_no[fact] < kept.total or refuted[fact] > 0)
  tests.min_by(fact => Weakness {
    larger_group: max(refuted[fact], kept.total - refuted[fact]),
    is_foregone: is_foregone[fact],
    is_unexpected: kept.by_yes[fact] == 0,
  })
}

// Returns the numbers of the explanations that a yes refutes, counting from 1.
fn numbers_refuted(courses: Courses, explanations: [List<Fact>], fact: Fact) -> List<Int> {
  claim result.size
    == explanations.count(assumed => not courses.evidence.can_fit(courses.theory, assumed + [fact]))
  claim every number in result { 1 <= number <= explanations.size }
  claim every index, assumed in explanations {
    result.has(index + 1) != courses.evidence.can_fit(courses.theory, assumed + [fact])
  }

  var numbers = List<Int>()
  for index, assumed in explanations {
    if not courses.any_fits(assumed + [fact]) { numbers.push(index + 1) }
  }

  numbers
}

// The numbers of the explanations that each answer keeps, counting from 1.
pub data Split {
  if_seen: List<Int> = [],
  if_absent: List<Int> = [],
  refuted: List<Int> = [],  // If none could give the fact, those that a yes refutes.
}

pub fn split(courses: Courses, explanations: [List<Fact>], fact: Fact) -> Split {
  claim result.sorts(courses, explanations, fact)
  claim if result.if_seen.is_empty() {
    result.refuted == numbers_refuted(courses, explanations, fact)
  }

  var kept = Split {}
  for index, assumed in explanations {
    if courses.having(assumed, fact) is not none { kept.if_seen.push(index + 1) }
    if courses.lacking(assumed, fact) is not none { kept.if_absent.push(index + 1) }
  }

  if kept.if_seen.is_empty() { kept.refuted = numbers_refuted(courses, explanations, fact) }

  kept
}

// Says whether one of the answers would leave none of the explanations standing.
pub fn Split.tests_all(self, total: Size) -> Bool {
  @if_absent.is_empty() or @refuted.size == total
}

// A yes keeps just those that can fit with the fact, and a no just those that can fit without it.
spec fn Split.sorts(self, courses: Courses, explanations: [List<Fact>], fact: Fact) -> Bool {
  (every number in @if_seen + @if_absent { 1 <= number <= explanations.size })
    and every index, assumed in explanations {
      @if_seen.has(index + 1) == courses.evidence.can_fit_with(courses.theory, assumed, fact)
        and @if_absent.has(index + 1)
          == courses.evidence.can_fit_without(courses.theory, assumed, fact)
    }
}

fn count_kept(courses: Courses, explanations: [List<Fact>]) -> KeptCounts {
  proved require courses.evidence.can_fit_each(courses.theory, explanations)
  claim result.total == explanations.size
  claim every fact, count in result.by_yes { count == kept_by_yes(courses, explanations, fact) }
  claim every fact, count in result.by_no { count == kept_by_no(courses, explanations, fact) }

  var yes = List.filled(courses.theory.fact_count(), 0)
  var no = List.filled(courses.theory.fact_count(), Int(explanations.size))
  for done, assumed in explanations {
    invariant every fact, count in yes { count == kept_by_yes(courses, explanations[..done], fact) }

    invariant every fact, count in no {
      count == kept_by_no(courses, explanations[..done], fact) + explanations.size - done
    }

    outlook = Outlook.of(courses, assumed)

    // A fact that the loop skips isn't certain, so a no still keeps this explanation.
    prove every fact: Fact {
      holds_in(outlook.is_possible, fact) or not holds_in(outlook.is_certain, fact)
    }

    for fact, is_possible in outlook.is_possible {
      if not is_possible { continue }
      yes[fact] += 1
      if outlook.is_certain[fact] { no[fact] -= 1 }
    }
  }

  KeptCounts { total: explanations.size, by_yes: yes, by_no: no }
}

// For each of these facts, returns how many of the explanations a yes refutes. The rest get 0.
pub fn count_refuted(courses: Courses, explanations: [List<Fact>], facts: [Fact]) -> List<Int> {
  proved require courses.evidence.can_fit_each(courses.theory, explanations)
  require every fact in facts { fact < courses.theory.fact_count() }
  claim every fact, count in result {
    count == if facts.has(fact) { refuted_by_yes(courses, explanations, fact) } else { 0 }
  }

  var refuted = List.filled(courses.theory.fact_count(), 0)
  for at, fact in facts {
    invariant every other, count in refuted {
      count == if facts[..at].has(other) { refuted_by_yes(courses, explanations, other) } else { 0 }
    }

    prove if holds_in(courses.is_harmless, fact) {
      refuted_by_yes(courses, explanations, fact) == 0
    } by {
      prove every assumed in explanations {
        courses.evidence.can_fit(courses.theory, assumed + [fact])
      } by {
        harmless_fact_fits(courses.theory, courses.evidence, courses.is_harmless, assumed, fact)
      }
    }

    // Most facts are harmless, and needn't be tried with each explanation.
    if not courses.is_harmless[fact]
        and courses.evidence.objection_to(courses.theory, [fact]) is none {
      refuted[fact] = explanations.count(assumed => not courses.any_fits(assumed + [fact]))
    }
  }

  refuted
}

proof fn some_answer_keeps_each(courses: Courses, explanations: [List<Fact>], fact: Fact) {
  require courses.evidence.can_fit_each(courses.theory, explanations)
  claim kept_by_yes(courses, explanations, fact) + kept_by_no(courses, explanations, fact)
    >= explanations.size
}

proof fn possible_fact_fits(theory: Theory, evidence: Evidence, assumed: [Fact], fact: Fact) {
  require evidence.can_fit_with(theory, assumed, fact)
  claim evidence.can_fit(theory, assumed + [fact])
}

proof fn harmless_fact_fits(
  theory: Theory,
  evidence: Evidence,
  is_harmless: [Bool],
  assumed: [Fact],
  fact: Fact,
) {
  require evidence.can_fit(theory, assumed)
  require evidence.are_harmless(theory, is_harmless) and holds_in(is_harmless, fact)
  claim evidence.can_fit(theory, assumed + [fact])

  prove every course: List<Bool> {
    if evidence.fits(theory, assumed, course) { evidence.can_fit(theory, assumed + [fact]) }
  } by {
    harmless_change_fits(evidence, theory, is_harmless, assumed, course, assumed + [fact])
    prove evidence.is_covered_by(theory, assumed + [fact], union_of(course, is_harmless))
  }
}

// An explanation that an answer is said to keep is found, at the same limit, once it's given.
pub proof fn kept_is_found_again(
  courses: Courses,
  limit: Size,
  fact: Fact,
  is_yes: Bool,
  answered: Evidence,
) {
  require adds_answer(courses.evidence, fact, is_yes, answered)
  claim if search.explain(courses.theory, courses.evidence, limit) returns now
      and split(courses, now.explanations, fact) returns kept
      and search.explain(courses.theory, answered, limit) returns later {
    every index, assumed in now.explanations {
      if (if is_yes { kept.if_seen.has(index + 1) } else { kept.if_absent.has(index + 1) }) {
        any listed in later.explanations {
          is_subset(listed, assumed) and is_subset(assumed, listed)
        }
      }
    }
  }

  answer_keeps(courses.theory, courses.evidence, fact, is_yes, answered)
}

// The later case is the earlier one with this answer, wherever it's put in its list.
spec fn adds_answer(earlier: Evidence, fact: Fact, is_yes: Bool, later: Evidence) -> Bool {
  opaque
  later.known == earlier.known and every other: Fact {
    later.seen.has(other) == (earlier.seen.has(other) or (other == fact and is_yes))
      and later.absent.has(other) == (earlier.absent.has(other) or (other == fact and not is_yes))
  }
}

proof fn answer_keeps(
  theory: Theory,
  earlier: Evidence,
  fact: Fact,
  is_yes: Bool,
  later: Evidence,
) {
  require adds_answer(earlier, fact, is_yes, later)
  claim every assumed: List<Fact> {
    if earlier.has_explanation(theory, assumed) {
      later.has_explanation(theory, assumed)
        == if is_yes {
          earlier.can_fit_with(theory, assumed, fact)
        } else {
          earlier.can_fit_without(theory, assumed, fact)
        }
    }
  }

  prove every assumed: List<Fact>, course: List<Bool> {
    later.fits(theory, assumed, course)
      == (earlier.fits(theory, assumed, course) and holds_in(course, fact) == is_yes)
  }
}

pub spec fn is_unasked(evidence: Evidence, fact: Fact) -> Bool {
  not (evidence.seen + evidence.absent + evidence.known + evidence.unsure).has(fact)
}

spec fn kept_by_yes(courses: Courses, explanations: [List<Fact>], fact: Int) -> Int {
  explanations.count(assumed => courses.evidence.can_fit_with(courses.theory, assumed, fact))
}

spec fn kept_by_no(courses: Courses, explanations: [List<Fact>], fact: Int) -> Int {
  explanations.count(assumed => courses.evidence.can_fit_without(courses.theory, assumed, fact))
}

// A yes refutes an explanation if no course fits once the fact is known. A fact that the case rules
// out by itself isn't worth asking about, so it counts as refuting none.
pub spec fn refuted_by_yes(courses: Courses, explanations: [List<Fact>], fact: Fact) -> Int {
  if not courses.evidence.allows(courses.theory, courses.evidence.seen + [fact]) { return 0 }
  explanations.count(assumed => not courses.evidence.can_fit(courses.theory, assumed + [fact]))
}

spec fn larger_side(courses: Courses, explanations: [List<Fact>], fact: Int) -> Int {
  max(kept_by_yes(courses, explanations, fact), kept_by_no(courses, explanations, fact))
}

spec fn separates(courses: Courses, explanations: [List<Fact>], fact: Fact) -> Bool {
  0 < kept_by_yes(courses, explanations, fact) < explanations.size
    or 0 < kept_by_no(courses, explanations, fact) < explanations.size
    or 0 < refuted_by_yes(courses, explanations, fact) < explanations.size
}

// An answer would separate the explanations, or else refute them all.
spec fn is_a_test(courses: Courses, explanations: [List<Fact>], fact: Fact) -> Bool {
  separates(courses, explanations, fact)
    or kept_by_no(courses, explanations, fact) < explanations.size
    or refuted_by_yes(courses, explanations, fact) > 0
}
