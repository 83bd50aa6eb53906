// Sums up the fitting courses of an explanation: what's in all of them, and what's in some.
import ./backward
import ./courses { Courses, fullest_has_each_course, is_fitting }
import ./forward { Prediction }
import ./logic { Fact, Theory, course_is_within, holds_in, is_within }

pub data Outlook {
  course: Prediction,       // It fits, and has no sometimes effect to spare.
  is_certain: List<Bool>,   // For each fact, whether every fitting course has it.
  is_possible: List<Bool>,  // For each fact, whether any does.
}

pub fn Outlook.of(courses: Courses, assumed: [Fact]) -> Outlook {
  claim if courses.evidence.can_fit(courses.theory, assumed) {
    is_fitting(courses.theory, courses.evidence, assumed, result.course)
      and are_certain(courses, assumed, result.is_certain)
      and are_possible(courses, assumed, result.is_possible)
  }

  proof fullest_has_each_course(courses.root, courses.theory, courses.evidence, assumed)
  barest = courses.predict(assumed, [])
  fullest = courses.predict(assumed, courses.root.may_give)
  if barest.holds == fullest.holds {
    return Outlook { is_certain: barest.holds, is_possible: fullest.holds, course: barest }
  }

  course = sparest(courses, assumed)
  Outlook {
    is_certain: certain_facts(courses, assumed, course, fullest),
    is_possible: possible_facts(courses, assumed, course, fullest),
    course,
  }
}

spec fn are_certain(courses: Courses, assumed: [Fact], is_certain: [Bool]) -> Bool {
  every fact: Fact {
    holds_in(is_certain, fact) != courses.evidence.can_fit_without(courses.theory, assumed, fact)
  }
}

spec fn are_possible(courses: Courses, assumed: [Fact], is_possible: [Bool]) -> Bool {
  every fact: Fact {
    holds_in(is_possible, fact) == may_have(courses, assumed, fact)
  }
}

spec fn may_have(courses: Courses, assumed: [Fact], fact: Fact) -> Bool {
  courses.evidence.can_fit_with(courses.theory, assumed, fact)
}

// Returns what's in some fitting courses but not all, in rising order.
pub fn Outlook.optional_facts(self) -> List<Fact> {
  claim every fact: Fact {
    result.has(fact) == (holds_in(@is_possible, fact) and not holds_in(@is_certain, fact))
  }

  var facts = List<Fact>()
  for fact, is_possible in @is_possible {
    if is_possible and not @is_certain[fact] { facts.push(fact) }
  }

  facts
}

fn sparest(courses: Courses, assumed: [Fact]) -> Prediction {
  claim is_fitting(courses.theory, courses.evidence, assumed, result)

  theory = courses.theory
  evidence = courses.evidence
  found =
    courses.root.find(theory, evidence, assumed) else panic("an explanation has a fitting course")
  effects = found.sometimes_effects_behind(theory, evidence.seen)
  var gives = theory.marks(effects)
  for effect in effects {
    gives[effect] = false
    if not evidence.is_explained_by(courses.predict(assumed, gives).holds) { gives[effect] = true }
  }

  courses.giving(assumed, gives) else panic("part of a fitting course fits if it has the signs")
}

fn certain_facts(
  courses: Courses,
  assumed: [Fact],
  course: Prediction,
  fullest: Prediction,
) -> List<Bool> {
  proved require is_fitting(courses.theory, courses.evidence, assumed, course)
  proved require has_all_possible(courses, assumed, fullest.holds)
  claim are_certain(courses, assumed, result)

  theory = courses.theory
  evidence = courses.evidence
  var is_certain = plainly_certain(courses, assumed, course, fullest)
  for at, step in course.steps {
    invariant has_only_certain(courses, assumed, is_certain)
    invariant every done in course.steps[..at] {
      holds_in(is_certain, done.fact) or evidence.can_fit_without(theory, assumed, done.fact)
    }

    // What an ordinary rule gives from certain causes needs no search.
    if step.rule is some(position) {
      rule = theory.rules[position]
      if not rule.is_sometimes and rule.causes.all(cause => is_certain[cause]) {
        is_certain[rule.effect] = true
      }
    }

    if not is_certain[step.fact] and courses.lacking(assumed, step.fact) is none {
      is_certain[step.fact] = true
    }
  }

  is_certain
}

// Works back from the signs. If every rule that could give a certain fact has the same cause, that
// cause is certain too.
fn plainly_certain(
  courses: Courses,
  assumed: [Fact],
  course: Prediction,
  fullest: Prediction,
) -> List<Bool> {
  proved require is_fitting(courses.theory, courses.evidence, assumed, course)
  proved require has_all_possible(courses, assumed, fullest.holds)
  claim has_only_certain(courses, assumed, result)

  theory = courses.theory
  var is_certain = theory.marks(courses.evidence.seen + courses.evidence.known + assumed)
  for step in reverse course.steps {
    invariant has_only_certain(courses, assumed, is_certain)

    position = step.rule else continue
    if not is_certain[step.fact] { continue }
    for cause in theory.rules[position].causes {
      invariant has_only_certain(courses, assumed, is_certain)

      if not is_certain[cause] and backward.depends_on(theory, fullest.holds, step.fact, cause) {
        is_certain[cause] = true
      }
    }
  }

  is_certain
}

spec fn has_only_certain(courses: Courses, assumed: [Fact], is_certain: [Bool]) -> Bool {
  every fact: Fact {
    if holds_in(is_certain, fact) {
      not courses.evidence.can_fit_without(courses.theory, assumed, fact)
    }
  }
}

spec fn has_all_possible(courses: Courses, assumed: [Fact], world: [Bool]) -> Bool {
  every fact: Fact {
    if may_have(courses, assumed, fact) { holds_in(world, fact) }
  }
}

fn possible_facts(
  courses: Courses,
  assumed: [Fact],
  course: Prediction,
  fullest: Prediction,
) -> List<Bool> {
  proved require is_fitting(courses.theory, courses.evidence, assumed, course)
  proved require courses.theory.has_course(courses.evidence.known + assumed, fullest.holds)
  proved require has_all_possible(courses, assumed, fullest.holds)
  proved require fullest.has_a_step_for_each()
  claim are_possible(courses, assumed, result)

  if courses.evidence.accepts(courses.theory, fullest.holds) { return fullest.holds }

  // Most effects can simply be added to the course in hand, many at a time.
  var is_possible = copy course.holds
  while courses.giving(assumed, next_batch(courses.theory, course, fullest, is_possible))
      is some(larger) {
    if not mark_facts(larger, edit is_possible) { break }
  }

  // The rest are added one at a time, and only need a search if that fails too.
  var gives = copy courses.is_harmless
  _ = mark_facts(course, edit gives)
  var left = copy courses.root, is_in_reach = copy fullest.holds
  for at, step in fullest.steps {
    invariant every other: List<Bool> {
      if courses.evidence.fits(courses.theory, assumed, other) { left.has(courses.theory, other) }
    }

    invariant every other: Fact {
      if may_have(courses, assumed, other) { holds_in(is_in_reach, other) }
    }

    invariant every other: Fact {
      if holds_in(is_possible, other) { may_have(courses, assumed, other) }
    }

    invariant every done in fullest.steps[..at] {
      if may_have(courses, assumed, done.fact) { holds_in(is_possible, done.fact) }
    }

    fact = step.fact
    if is_possible[fact] or not is_in_reach[fact] { continue }
    was_given = replace(edit gives[fact], true)
    guess = courses.giving(assumed, gives)
    gives[fact] = was_given

    found = if guess is some(larger) and larger.holds[fact] {
      guess
    } else {
      courses.having(assumed, fact)
    }

    if found is some(other) {
      _ = mark_facts(other, edit is_possible)
      continue
    }

    // What only this fact leads to is impossible too.
    left.bar(fact)
    is_in_reach = left.fullest(courses.theory, courses.evidence, assumed).holds
    prove every other: List<Bool> {
      if courses.evidence.fits(courses.theory, assumed, other) { is_within(other, is_in_reach) }
    } by {
      course_is_within(
        courses.theory,
        courses.evidence.known + assumed,
        left.may_give,
        left.barred,
        other,
        is_in_reach,
      )
    }
  }

  is_possible
}

// Guesses which effects could join the course: those that aren't known to be possible yet, as far
// as each exclusion has room for them.
fn next_batch(
  theory: Theory,
  course: Prediction,
  fullest: Prediction,
  is_possible: [Bool],
) -> List<Bool> {
  var gives = copy course.holds
  for step in fullest.steps {
    if not is_possible[step.fact] { gives[step.fact] = true }
  }

  for exclusion in theory.exclusions {
    var excess = exclusion.facts.count(fact => gives[fact]) - exclusion.most
    for fact in exclusion.facts {
      if excess > 0 and gives[fact] and not course.holds[fact] {
        gives[fact] = false
        excess -= 1
      }
    }
  }

  gives
}

// Marks all that the course has, and says whether any of it is new.
fn mark_facts(course: Prediction, edit is_marked: List<Bool>) -> Bool {
  proved require course.has_a_step_for_each()
  claim every fact: Fact {
    holds_in(is_marked, fact) == (holds_in(old is_marked, fact) or holds_in(course.holds, fact))
  }

  has_news = course.steps.any(step => not is_marked[step.fact])
  for step in course.steps { is_marked[step.fact] = true }
  has_news
}
