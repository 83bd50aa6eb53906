// Looks for a course that fits the evidence, without trying every choice of sometimes effects.
//
// It starts from the fullest course, which gives all that it can. If that has a conflict, it keeps
// only the effects that the signs depend on. If there's still one, it takes an effect that has a
// part in it, and looks at the courses that have that effect, and then at those that don't.
import ./backward
import ./evidence { Evidence, allows_part_of_course }
import ./forward { Prediction, shows_what_is_derived }
import ./logic {
  Fact, Theory, all_hold_in, course_follows, follows, gives_only, holds_in, is_within,
}

// The courses that have all that's kept, and no sometimes effect but those that they may give.
pub data Branch { kept: List<Fact> = [], may_give: List<Bool> }

pub spec fn Branch.has(self, theory: Theory, course: [Bool]) -> Bool {
  all_hold_in(course, @kept) and gives_only(theory.rules, course, @may_give)
}

// It has every course that fits, whatever is assumed.
pub spec fn Branch.is_root(self, theory: Theory, evidence: Evidence) -> Bool {
  every assumed: List<Fact>, course: List<Bool> {
    if evidence.fits(theory, assumed, course) { @has(theory, course) }
  }
}

pub fn Branch.root(theory: Theory, evidence: Evidence) -> Branch {
  claim result.is_root(theory, evidence)

  // An effect that the case rules out by itself is withheld from the start.
  may_give = theory.facts().map(fact => {
    theory.rules_causing[fact].any(position => theory.rules[position].is_sometimes)
      and evidence.objection_to(theory, [fact]) is none
  })

  prove every assumed: List<Fact>, course: List<Bool> {
    if evidence.fits(theory, assumed, course) { gives_only(theory.rules, course, may_give) }
  } by {
    prove every rule in theory.rules {
      if rule.is_sometimes and holds_in(course, rule.effect) { holds_in(may_give, rule.effect) }
    } by {
      allows_part_of_course(evidence, theory, assumed, course, evidence.seen + [rule.effect])
    }
  }

  Branch { may_give }
}

// Returns the courses that have this effect, and then those in which it's withheld.
pub fn Branch.split(self, fact: Fact) -> (Branch, Branch) {
  claim is_within(result.0.may_give, @may_give) and is_within(result.1.may_give, @may_give)
  claim every theory: Theory, course: List<Bool> {
    if @has(theory, course) { result.0.has(theory, course) or result.1.has(theory, course) }
  }

  var withheld = copy self
  withheld.withhold(fact)
  (Branch { ..self, kept: @kept + [fact] }, withheld)
}

pub fn Branch.withhold(edit self, fact: Fact) { @may_give[fact] = false }

// Withholds the effects that can't occur together with what's assumed and kept.
pub fn Branch.without_rivals(self, theory: Theory, evidence: Evidence, assumed: [Fact]) -> Branch {
  claim is_within(result.may_give, @may_give)
  claim every target: List<Fact>, course: List<Bool> {
    if evidence.fits(theory, target, course)
        and all_hold_in(course, assumed)
        and @has(theory, course) {
      result.has(theory, course)
    }
  }

  settled: [Fact] = assumed + @kept
  holds = evidence.predict(theory, settled).holds
  touched = theory.exclusions.filter(exclusion => exclusion.facts.any(fact => holds[fact]))
  var may_give = copy @may_give
  for fact in backward.all_causes(theory, touched.flat_map(exclusion => exclusion.facts)) {
    invariant every other: Fact {
      if holds_in(@may_give, other)
          and evidence.allows(theory, evidence.seen + (settled + [other])) {
        holds_in(may_give, other)
      }
    }

    if may_give[fact] and evidence.objection_to(theory, settled + [fact]) is not none {
      may_give[fact] = false
    }
  }

  prove every target: List<Fact>, course: List<Bool>, fact: Fact {
    if evidence.fits(theory, target, course)
        and all_hold_in(course, settled)
        and holds_in(course, fact)
        and holds_in(@may_give, fact) {
      holds_in(may_give, fact)
    }
  } by {
    allows_part_of_course(evidence, theory, target, course, evidence.seen + (settled + [fact]))
  }

  Branch { ..self, may_give }
}

pub type Verdict =
  | fits(Prediction)
  | falls_short(fullest: List<Bool>)  // Even the fullest course lacks a seen sign.
  | conflicts                         // Nothing in the branch fits, whatever more is assumed.
  | turns_on(Fact)

pub fn Branch.judge(self, theory: Theory, evidence: Evidence, assumed: [Fact]) -> Verdict {
  claim if result is :fits(course) { is_fitting(theory, evidence, assumed, course) }
  claim if result is :falls_short(holds) {
    evidence.is_prediction(theory, assumed, @may_give, holds)
      and not all_hold_in(holds, evidence.seen)
  }

  claim if result is :conflicts {
    not evidence.allows(theory, evidence.seen + (assumed + @kept))
  }

  fullest = evidence.predict(theory, assumed, @may_give)
  if not evidence.is_explained_by(fullest.holds) { return :falls_short(fullest.holds) }
  if evidence.conflict_with(theory, fullest.holds) is none { return :fits(fullest) }

  var settled = assumed + @kept
  if evidence.objection_to(theory, settled) is not none { return :conflicts }

  effects = fullest.sometimes_effects_behind(theory, evidence.seen)
  lean = evidence.predict(theory, assumed, theory.marks(effects))
  if evidence.accepts(theory, lean.holds) { return :fits(lean) }

  for effect in effects {
    settled.push(effect)
    if evidence.objection_to(theory, settled) is not none { return :turns_on(effect) }
  }

  panic("a course's conflict follows from its sometimes effects by the ordinary rules")
}

pub fn Branch.find(self, theory: Theory, evidence: Evidence, assumed: [Fact]) -> Prediction? {
  claim if result is some(course) { is_fitting(theory, evidence, assumed, course) }
  claim every course: List<Bool> {
    if evidence.fits(theory, assumed, course) and @has(theory, course) { result is not none }
  }

  // If a course fits, the fullest has the signs too, and what's kept has no conflict.
  prove every course: List<Bool> {
    if evidence.fits(theory, assumed, course) and @has(theory, course) {
      evidence.is_covered_by(theory, assumed, @may_give)
        and evidence.allows(theory, evidence.seen + (assumed + @kept))
    }
  } by {
    course_follows(theory, evidence.known + assumed, @may_give, course)
    allows_part_of_course(evidence, theory, assumed, course, evidence.seen + (assumed + @kept))
  }

  match @judge(theory, evidence, assumed) {
    :fits(course) => course
    :falls_short(_) | :conflicts => none
    :turns_on(effect) => {
      (given, withheld) = @split(effect)
      given.find(theory, evidence, assumed) else withheld.find(theory, evidence, assumed)
    }
  }
}

pub spec fn is_fitting(
  theory: Theory,
  evidence: Evidence,
  assumed: [Fact],
  course: Prediction,
) -> Bool {
  evidence.fits(theory, assumed, course.holds)
    and course.has_a_step_for_each()
    and shows_what_is_derived(course.steps, course.holds, evidence.known + assumed)
}

// The courses of one case, whatever is assumed.
pub type Courses {
  pub readonly theory: read Theory,
  pub readonly evidence: read Evidence,
  pub readonly root: Branch,
  pub readonly is_harmless: List<Bool>,
}
  claim @root.is_root(@theory, @evidence) and @evidence.are_harmless(@theory, @is_harmless)

pub fn Courses.new(theory: Theory, evidence: Evidence) -> Courses {
  claim identical(result.theory, theory) and identical(result.evidence, evidence)

  Courses {
    theory,
    evidence,
    root: Branch.root(theory, evidence),
    is_harmless: evidence.harmless_facts(theory),
  }
}

pub fn Courses.any_fits(self, assumed: [Fact]) -> Bool {
  claim result == @evidence.can_fit(@theory, assumed)

  @root.find(@theory, @evidence, assumed) is not none
}

pub fn Courses.predict(self, assumed: [Fact], gives: [Bool]) -> Prediction {
  @evidence.predict(@theory, assumed, gives)
}

// The next three return a fitting course of their kind, if there is one.

pub fn Courses.giving(self, assumed: [Fact], gives: [Bool]) -> Prediction? {
  claim if result is some(course) { is_fitting(@theory, @evidence, assumed, course) }

  course = @predict(assumed, gives)
  if @evidence.accepts(@theory, course.holds) { course } else { none }
}

pub fn Courses.having(self, assumed: [Fact], fact: Fact) -> Prediction? {
  claim (result is not none) == @evidence.can_fit_with(@theory, assumed, fact)
  claim if result is some(course) {
    is_fitting(@theory, @evidence, assumed, course) and holds_in(course.holds, fact)
  }

  @root.find(@theory, @evidence.seeing(fact), assumed)
}

pub fn Courses.lacking(self, assumed: [Fact], fact: Fact) -> Prediction? {
  claim (result is not none) == @evidence.can_fit_without(@theory, assumed, fact)

  (_, withheld) = @root.split(fact)
  withheld.find(@theory, @evidence.denying(fact), assumed)
}

pub proof fn fullest_has_each_course(
  root: Branch,
  theory: Theory,
  evidence: Evidence,
  assumed: List<Fact>,
) {
  require root.is_root(theory, evidence)
  claim every course: List<Bool> {
    if evidence.fits(theory, assumed, course) {
      every fact: Fact {
        if holds_in(course, fact) {
          follows(theory.rules, evidence.known + assumed, fact, root.may_give)
        }
      }
    }
  }
}
