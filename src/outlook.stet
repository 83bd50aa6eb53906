// Sums up the fitting courses of an explanation: what's in all of them, and what's in some.
import ./courses { Courses, is_fitting }
import ./forward { Prediction }
import ./logic { Fact, holds_in }

pub data Outlook {
  course: Prediction,       // It fits, and has no sometimes effect to spare.
  is_certain: List<Bool>,   // For each fact, whether every fitting course has it.
  is_possible: List<Bool>,  // For each fact, whether any does.
}

pub fn Outlook.of(courses: Courses, assumed: [Fact]) -> Outlook {
  proved require courses.evidence.can_fit(courses.theory, assumed)
  claim is_fitting(courses.theory, courses.evidence, assumed, result.course)
  claim every fact: Fact {
    holds_in(result.is_certain, fact)
      != courses.evidence.can_fit_without(courses.theory, assumed, fact)
  }

  claim every fact: Fact {
    holds_in(result.is_possible, fact)
      == courses.evidence.can_fit_with(courses.theory, assumed, fact)
  }

  barest = courses.predict(assumed, [])
  fullest = courses.predict(assumed, courses.root.may_give)
  if barest.holds == fullest.holds {
    return Outlook { is_certain: barest.holds, is_possible: fullest.holds, course: barest }
  }

  course = sparest(courses, assumed)
  Outlook {
    is_certain: certain_facts(courses, assumed, course, barest),
    is_possible: possible_facts(courses, assumed, course, fullest),
    course,
  }
}

// Returns what's in some fitting courses but not all, in rising order.
pub fn Outlook.optional_facts(self) -> List<Fact> {
  claim every fact: Fact {
    result.has(fact) == (holds_in(@is_possible, fact) and not holds_in(@is_certain, fact))
  }

  var facts = List<Fact>()
  for fact, is_possible in @is_possible {
    if is_possible and not @is_certain[fact] { facts.push(fact) }
  }

  facts
}

fn sparest(courses: Courses, assumed: [Fact]) -> Prediction {
  claim is_fitting(courses.theory, courses.evidence, assumed, result)

  theory = courses.theory
  evidence = courses.evidence
  found =
    courses.root.find(theory, evidence, assumed) else panic("an explanation has a fitting course")
  effects = found.sometimes_effects_behind(theory, evidence.seen)
  var gives = theory.marks(effects)
  for effect in effects {
    gives[effect] = false
    if not evidence.is_explained_by(courses.predict(assumed, gives).holds) { gives[effect] = true }
  }

  courses.giving(assumed, gives) else panic("part of a fitting course fits if it has the signs")
}

fn certain_facts(
  courses: Courses,
  assumed: [Fact],
  course: Prediction,
  barest: Prediction,
) -> List<Bool> {
  var is_certain = copy course.holds
  for step in course.steps {
    fact = step.fact
    if barest.holds[fact] or courses.evidence.seen.has(fact) { continue }
    if courses.lacking(assumed, fact) is not none { is_certain[fact] = false }
  }

  is_certain
}

fn possible_facts(
  courses: Courses,
  assumed: [Fact],
  course: Prediction,
  fullest: Prediction,
) -> List<Bool> {
  if courses.evidence.accepts(courses.theory, fullest.holds) { return fullest.holds }

  // Most effects can simply be added to the course in hand, and the harmless ones all at once. Only
  // the rest need a search.
  var gives = copy courses.is_harmless
  for step in course.steps { gives[step.fact] = true }

  var is_possible = copy course.holds
  for step in fullest.steps {
    fact = step.fact
    if is_possible[fact] { continue }
    was_given = replace(edit gives[fact], true)
    guess = courses.giving(assumed, gives)
    gives[fact] = was_given

    found = if guess is some(larger) and larger.holds[fact] {
      guess
    } else {
      courses.having(assumed, fact)
    }

    if found is some(other) {
      for other_step in other.steps { is_possible[other_step.fact] = true }
    }
  }

  is_possible
}
