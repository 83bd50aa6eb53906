// Sums up the fitting courses of an explanation: what's in all of them, and what's in some.
//
// A search for a course with a fact, and another for a course without it, would settle each fact.
// But the question needs the outlook of every explanation, and there may be tens of thousands. So
// `certain_facts` and `possible_facts` settle most facts by shortcuts, and only search for the
// rest.
import ./backward
import ./courses { Branch, Courses, fullest_has_each_course, is_fitting }
import ./forward { Prediction }
import ./logic { Fact, Theory, course_is_within, holds_in, is_within }

pub data Outlook {
  course: Prediction,       // It fits, and has no sometimes effect to spare.
  is_certain: List<Bool>,   // For each fact, whether every fitting course has it.
  is_possible: List<Bool>,  // For each fact, whether any does.
}

pub fn Outlook.of(courses: Courses, assumed: [Fact]) -> Outlook {
  claim if courses.evidence.can_fit(courses.theory, assumed) {
    is_fitting(courses.theory, courses.evidence, assumed, result.course)
      and are_certain(courses, assumed, result.is_certain)
      and are_possible(courses, assumed, result.is_possible)
  }

  proof fullest_has_each_course(courses.root, courses.theory, courses.evidence, assumed)
  barest = courses.predict(assumed, [])
  fullest = courses.predict(assumed, courses.root.may_give)

  // If the sometimes rules add nothing, there's only one course, so all that it has is certain.
  if barest.holds == fullest.holds {
    return Outlook { is_certain: barest.holds, is_possible: fullest.holds, course: barest }
  }

  course = sparest(courses, assumed)
  is_certain = certain_facts(courses, assumed, course, fullest)
  is_possible = possible_facts(courses, assumed, course, fullest, is_certain)
  Outlook { course, is_certain, is_possible }
}

spec fn are_certain(courses: Courses, assumed: [Fact], is_certain: [Bool]) -> Bool {
  every fact: Fact {
    holds_in(is_certain, fact) != courses.evidence.can_fit_without(courses.theory, assumed, fact)
  }
}

spec fn are_possible(courses: Courses, assumed: [Fact], is_possible: [Bool]) -> Bool {
  every fact: Fact {
    holds_in(is_possible, fact) == may_have(courses, assumed, fact)
  }
}

spec fn may_have(courses: Courses, assumed: [Fact], fact: Fact) -> Bool {
  courses.evidence.can_fit_with(courses.theory, assumed, fact)
}

// Returns what's in some fitting courses but not all, in rising order.
pub fn Outlook.optional_facts(self) -> List<Fact> {
  claim every fact: Fact {
    result.has(fact) == (holds_in(@is_possible, fact) and not holds_in(@is_certain, fact))
  }

  var facts = List<Fact>()
  for fact, is_possible in @is_possible {
    if is_possible and not @is_certain[fact] { facts.push(fact) }
  }

  facts
}

fn sparest(courses: Courses, assumed: [Fact]) -> Prediction {
  claim is_fitting(courses.theory, courses.evidence, assumed, result)

  theory = courses.theory
  evidence = courses.evidence
  found =
    courses.root.find(theory, evidence, assumed) else panic("an explanation has a fitting course")
  effects = found.sometimes_effects_behind(theory, evidence.seen)
  var gives = theory.marks(effects)
  for effect in effects {
    gives[effect] = false
    if not evidence.is_explained_by(courses.predict(assumed, gives).holds) { gives[effect] = true }
  }

  courses.giving(assumed, gives) else panic("part of a fitting course fits if it has the signs")
}

fn certain_facts(
  courses: Courses,
  assumed: [Fact],
  course: Prediction,
  fullest: Prediction,
) -> List<Bool> {
  proved require is_fitting(courses.theory, courses.evidence, assumed, course)
  proved require has_all_possible(courses, assumed, fullest.holds)
  claim are_certain(courses, assumed, result)

  theory = courses.theory
  evidence = courses.evidence
  var is_certain = plainly_certain(courses, assumed, course, fullest)
  var others = List<List<Bool>>()  // The other fitting courses that have been found.
  for at, step in course.steps {
    invariant has_only_certain(courses, assumed, is_certain)
    invariant every other in others { evidence.fits(theory, assumed, other) }
    invariant every done in course.steps[..at] {
      holds_in(is_certain, done.fact) or evidence.can_fit_without(theory, assumed, done.fact)
    }

    // What an ordinary rule gives from certain causes needs no search.
    if step.rule is some(position) {
      rule = theory.rules[position]
      if not rule.is_sometimes and rule.causes.all(cause => is_certain[cause]) {
        is_certain[rule.effect] = true
      }
    }

    if is_certain[step.fact] or others.any(other => not other[step.fact]) { continue }
    if courses.lacking(assumed, step.fact) is some(other) {
      others.push(other.holds)
    } else {
      is_certain[step.fact] = true
    }
  }

  is_certain
}

// Works back from the signs. If every rule that could give a certain fact has the same cause, that
// cause is certain too.
fn plainly_certain(
  courses: Courses,
  assumed: [Fact],
  course: Prediction,
  fullest: Prediction,
) -> List<Bool> {
  proved require is_fitting(courses.theory, courses.evidence, assumed, course)
  proved require has_all_possible(courses, assumed, fullest.holds)
  claim has_only_certain(courses, assumed, result)

  theory = courses.theory
  var is_certain = theory.marks(courses.evidence.seen + courses.evidence.known + assumed)
  for step in reverse course.steps {
    invariant has_only_certain(courses, assumed, is_certain)

    position = step.rule else continue
    if not is_certain[step.fact] { continue }
    for cause in theory.rules[position].causes {
      if not is_certain[cause] and backward.depends_on(theory, fullest.holds, step.fact, cause) {
        is_certain[cause] = true
      }
    }
  }

  is_certain
}

spec fn has_only_certain(courses: Courses, assumed: [Fact], is_certain: [Bool]) -> Bool {
  every fact: Fact {
    if holds_in(is_certain, fact) {
      not courses.evidence.can_fit_without(courses.theory, assumed, fact)
    }
  }
}

spec fn has_only_possible(courses: Courses, assumed: [Fact], is_possible: [Bool]) -> Bool {
  every fact: Fact {
    if holds_in(is_possible, fact) { may_have(courses, assumed, fact) }
  }
}

spec fn has_all_possible(courses: Courses, assumed: [Fact], world: [Bool]) -> Bool {
  every fact: Fact {
    if may_have(courses, assumed, fact) { holds_in(world, fact) }
  }
}

// Tries three ways to settle each fact, from the cheapest to the dearest.
// 1. What the fullest course lacks is impossible. If that course fits, all the rest is possible.
// 2. `possible_in_batches` guesses at courses that show many facts to be possible at once.
// 3. `possible_by_search` settles whatever is still undecided.
fn possible_facts(
  courses: Courses,
  assumed: [Fact],
  course: Prediction,
  fullest: Prediction,
  is_certain: [Bool],
) -> List<Bool> {
  proved require is_fitting(courses.theory, courses.evidence, assumed, course)
  proved require courses.theory.has_course(courses.evidence.known + assumed, fullest.holds)
  proved require has_all_possible(courses, assumed, fullest.holds)
  proved require fullest.has_a_step_for_each() and has_only_certain(courses, assumed, is_certain)
  claim are_possible(courses, assumed, result)

  if courses.evidence.accepts(courses.theory, fullest.holds) { return fullest.holds }

  // No fitting course has a rival of a certain fact, so this branch has them all.
  certain = course.steps.map(step => step.fact).filter(fact => is_certain[fact])
  branch = courses.root.without_rivals(courses.theory, courses.evidence, certain)
    else panic("an explanation has a fitting course")
  bound = upper_bound(courses, assumed, branch)
  is_possible = possible_in_batches(courses, assumed, course, branch, bound)
  possible_by_search(courses, assumed, fullest, branch, bound.holds, is_possible)
}

spec fn has_all_courses(courses: Courses, assumed: [Fact], branch: Branch) -> Bool {
  every course: List<Bool> {
    if courses.evidence.fits(courses.theory, assumed, course) { branch.has(courses.theory, course) }
  }
}

// Returns all that a fitting course could have, and perhaps more.
fn upper_bound(courses: Courses, assumed: [Fact], branch: Branch) -> Prediction {
  proved require has_all_courses(courses, assumed, branch)
  claim has_all_possible(courses, assumed, result.holds)

  branch.fullest(courses.theory, courses.evidence, assumed)
}

// Most facts can simply be added to the course in hand, many at a time. Returns those that could.
//
// A batch is only a guess, so it needs no proof. Its facts are only marked if its course turns out
// to fit. This gives up at a batch that doesn't fit or shows nothing new, which only loses time,
// since a fact that it leaves unmarked still gets a search.
fn possible_in_batches(
  courses: Courses,
  assumed: [Fact],
  course: Prediction,
  branch: Branch,
  bound: Prediction,
) -> List<Bool> {
  proved require is_fitting(courses.theory, courses.evidence, assumed, course)
  claim has_only_possible(courses, assumed, result)

  theory = courses.theory
  var is_possible = copy course.holds, is_worth_giving = copy bound.holds
  var undecided = bound.steps.map(step => step.fact).filter(fact => not course.holds[fact])

  // If no rule ran into a barred fact on the way to the bound, none will in a batch.
  to_keep_out = if bound.blocked is none {
    []
  } else {
    theory.facts().filter(fact => branch.barred[fact])
  }

  while not undecided.is_empty() {
    var batch = Batch {
      theory,
      course: course.holds,
      is_possible,
      gives: is_worth_giving,
      to_keep_out,
    }

    batch.resolve_conflicts()
    larger = courses.giving(assumed, batch.gives) else break
    if not mark_facts(larger, edit is_possible) { break }

    // A fact that's been given needn't be again, unless a rule leads on from it or forces it.
    for fact in undecided {
      if is_possible[fact]
          and theory.rules_needing[fact].is_empty()
          and theory.ordinary_rules_causing[fact].is_empty() {
        is_worth_giving[fact] = false
      }
    }

    undecided.retain(fact => not is_possible[fact])
  }

  is_possible
}

// Facts to give along with a fitting course.
type Batch {
  theory: read Theory,
  course: [Bool],       // None of these is dropped, so the signs stay explained.
  is_possible: [Bool],  // What has been shown to be possible so far.
  gives: List<Bool>,
  to_keep_out: List<Fact>,  // These aren't given, but an ordinary rule might still bring them in.
}

// Drops facts until each exclusion is met, and no ordinary rule would bring a dropped one back.
fn Batch.resolve_conflicts(edit self) {
  theory = @theory
  for exclusion in theory.exclusions { @make_room(exclusion.facts, exclusion.most) }
  while @to_keep_out.pop() is some(effect) {
    for position in theory.ordinary_rules_causing[effect] {
      causes = theory.rules[position].causes
      @make_room(causes, causes.size - 1)
    }
  }
}

// Drops facts until no more than `most` of these are left. Those already shown to be possible go
// first, since there's nothing more to learn about them.
inline fn Batch.make_room(edit self, facts: [Fact], most: Int) {
  var excess = facts.count(fact => @gives[fact]) - most
  for is_already_shown in [true, false] {
    for fact in facts {
      if excess <= 0 { return }

      // This loop is hot where there are many exclusions. `&` takes one branch, and `and` up to
      // three.
      if @gives[fact] & (not @course[fact]) & (@is_possible[fact] == is_already_shown) {
        @gives[fact] = false
        excess -= 1
        if not @theory.ordinary_rules_causing[fact].is_empty() { @to_keep_out.push(fact) }
      }
    }
  }
}

// Completes `is_possible`, with a search for each fact that may hold and isn't marked yet.
fn possible_by_search(
  courses: Courses,
  assumed: [Fact],
  fullest: Prediction,
  take branch: Branch,
  take may_hold: List<Bool>,
  take is_possible: List<Bool>,
) -> List<Bool> {
  proved require has_all_possible(courses, assumed, fullest.holds) and fullest.has_a_step_for_each()
  proved require has_all_courses(courses, assumed, branch)
  proved require has_all_possible(courses, assumed, may_hold)
  proved require has_only_possible(courses, assumed, is_possible)
  claim are_possible(courses, assumed, result)

  for at, step in fullest.steps {
    invariant has_all_courses(courses, assumed, branch)
      and has_all_possible(courses, assumed, may_hold)
    invariant has_only_possible(courses, assumed, is_possible)
    invariant every done in fullest.steps[..at] {
      if may_have(courses, assumed, done.fact) { holds_in(is_possible, done.fact) }
    }

    fact = step.fact
    if is_possible[fact] or not may_hold[fact] { continue }
    if branch.find(courses.theory, courses.evidence.seeing(fact), assumed) is some(other) {
      _ = mark_facts(other, edit is_possible)
    } else {
      // What only this fact leads to is impossible too.
      branch.bar(fact)
      may_hold = upper_bound(courses, assumed, branch).holds
    }
  }

  is_possible
}

// Marks all that the course has, and says whether any of it is new.
fn mark_facts(course: Prediction, edit is_marked: List<Bool>) -> Bool {
  proved require course.has_a_step_for_each()
  claim every fact: Fact {
    holds_in(is_marked, fact) == (holds_in(old is_marked, fact) or holds_in(course.holds, fact))
  }

  has_news = course.steps.any(step => not is_marked[step.fact])
  for step in course.steps { is_marked[step.fact] = true }
  has_news
}
