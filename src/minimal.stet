// Decides whether a set of assumptions has any to spare.
import ./courses { Courses, fullest_has_each_course }
import ./evidence { same_set_fits }
import ./logic { Fact, is_subset }

pub fn needs_each(courses: Courses, assumed: [Fact]) -> Bool {
  proved require assumed.all_distinct(fact => fact)
  claim result == courses.evidence.needs_all_of(courses.theory, assumed)

  not can_drop_from(courses, assumed, assumed)
}

// Says whether a course fits without one or more of the optional assumptions. It isn't enough to
// drop one at a time, since each of two may conflict with the course that the rest would take.
fn can_drop_from(courses: Courses, assumed: [Fact], optional: [Fact]) -> Bool {
  proved require is_subset(optional, assumed) and optional.all_distinct(fact => fact)
  claim if result { not courses.evidence.needs_all_of(courses.theory, assumed) }
  claim result or every fewer: List<Fact> {
    if is_fitting_part(courses, fewer, assumed, optional) { is_subset(optional, fewer) }
  }

  theory = courses.theory
  evidence = courses.evidence
  for at, fact in optional {
    invariant every fewer: List<Fact> {
      if is_fitting_part(courses, fewer, assumed, optional) { is_subset(optional[..at], fewer) }
    }

    others = assumed.filter(other => other != fact)
    prove every fewer: List<Fact> {
      if is_fitting_part(courses, fewer, assumed, optional) and not fewer.has(fact) {
        is_fitting_part(courses, fewer, others, optional[at + 1..])
          and evidence.is_covered_by(theory, others, courses.root.may_give)
          and (evidence.can_fit(theory, others) or not is_subset(optional[at + 1..], fewer))
      }
    } by {
      fullest_has_each_course(courses.root, theory, evidence, fewer)
      prove evidence.is_covered_by(theory, fewer, courses.root.may_give)
      if is_subset(others, fewer) { same_set_fits(evidence, theory, fewer, others) }
    }

    if not evidence.is_explained_by(courses.predict(others, courses.root.may_give).holds) {
      continue
    }

    if courses.any_fits(others) or can_drop_from(courses, others, optional[at + 1..]) {
      return true
    }
  }

  false
}

// It fits, and has all that's assumed, apart from some that's optional.
spec fn is_fitting_part(courses: Courses, part: [Fact], assumed: [Fact], optional: [Fact]) -> Bool {
  courses.evidence.can_fit(courses.theory, part)
    and is_subset(part, assumed)
    and every fact in assumed { part.has(fact) or optional.has(fact) }
}
