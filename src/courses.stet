// Looks for a course that fits the evidence, without trying every choice of sometimes effects.
//
// It starts from the fullest course, which gives all that it can. If that has a conflict, it keeps
// only the effects that the signs depend on. If there's still one, it takes a fact that has a part
// in it, and looks at the courses that have that fact, and then at those that don't. For those it
// bars the fact from every rule, so one forward run shows whether the signs can do without it.
import ./evidence { Evidence, allows_part_of_course }
import ./forward { Prediction, shows_what_is_derived }
import ./logic {
  Fact, Theory, all_hold_in, are_apart, choice_makes_a_course, course_follows, course_is_within,
  follows, gives_only, holds_in, is_subset, is_within, obeys, obeys_unless_barred,
}

// The courses that have all that's kept, nothing that's barred, and no sometimes effect but those
// that they may give.
pub data Branch { kept: List<Fact> = [], barred: List<Bool>, may_give: List<Bool> }

pub spec fn Branch.has(self, theory: Theory, course: [Bool]) -> Bool {
  all_hold_in(course, @kept)
    and are_apart(course, @barred)
    and gives_only(theory.rules, course, @may_give)
}

// It has every course that fits, whatever is assumed.
pub spec fn Branch.is_root(self, theory: Theory, evidence: Evidence) -> Bool {
  every assumed: List<Fact>, course: List<Bool> {
    if evidence.fits(theory, assumed, course) { @has(theory, course) }
  }
}

fn Branch.root(theory: Theory, evidence: Evidence) -> Branch {
  claim result.is_root(theory, evidence)

  // An effect that the case rules out by itself is withheld from the start.
  may_give = theory.facts().map(fact => {
    theory.rules_causing[fact].any(position => theory.rules[position].is_sometimes)
      and evidence.objection_to(theory, [fact]) is none
  })

  prove every assumed: List<Fact>, course: List<Bool> {
    if evidence.fits(theory, assumed, course) { gives_only(theory.rules, course, may_give) }
  } by {
    prove every rule in theory.rules {
      if rule.is_sometimes and holds_in(course, rule.effect) { holds_in(may_give, rule.effect) }
    } by {
      allows_part_of_course(evidence, theory, assumed, course, evidence.seen + [rule.effect])
    }
  }

  Branch { barred: theory.marks([]), may_give }
}

// Returns the courses that have this fact, and then those that don't.
pub fn Branch.split(self, fact: Fact) -> (Branch, Branch) {
  claim is_within(result.0.may_give, @may_give) and is_within(result.1.may_give, @may_give)
  claim every theory: Theory, course: List<Bool> {
    if @has(theory, course) { result.0.has(theory, course) or result.1.has(theory, course) }
  }

  var without = copy self
  without.bar(fact)
  (Branch { ..self, kept: @kept + [fact] }, without)
}

pub fn Branch.bar(edit self, fact: Fact) {
  claim is_within(@may_give, old @may_give)
  claim every theory: Theory, course: List<Bool> {
    if (old self).has(theory, course) and not holds_in(course, fact) { @has(theory, course) }
  }

  @barred[fact] = true
  @may_give[fact] = false
}

// Runs the assumptions forward, as far as they go without anything that's barred. Unless a rule
// was blocked, that's a course.
fn Branch.predict(
  self,
  theory: Theory,
  evidence: Evidence,
  assumed: [Fact],
  gives: [Bool],
) -> Prediction {
  claim result.holds.size == theory.fact_count()
  claim all_hold_in(result.holds, evidence.known + assumed)
  claim obeys_unless_barred(result.holds, theory.rules, gives, @barred)
  claim forward.is_sound(theory, evidence.known + assumed, gives, result.holds)
  claim if result.blocked is none {
    obeys(result.holds, theory.rules, gives)
      and theory.has_course(evidence.known + assumed, result.holds)
  }

  claim result.has_a_step_for_each()
  claim shows_what_is_derived(result.steps, result.holds, evidence.known + assumed)

  prediction = forward.predict(theory, evidence.known + assumed, gives, @barred)
  prove if prediction.blocked is none {
    theory.has_course(evidence.known + assumed, prediction.holds)
  } by {
    choice_makes_a_course(theory, evidence.known + assumed, gives, prediction.holds)
  }

  prediction
}

// Returns all that these courses could have, from these assumptions.
pub fn Branch.fullest(self, theory: Theory, evidence: Evidence, assumed: [Fact]) -> Prediction {
  claim @is_fullest(theory, evidence, assumed, result.holds)
  claim every target: List<Fact>, course: List<Bool> {
    if @has_fit(theory, evidence, target, course) and is_subset(target, assumed) {
      is_within(course, result.holds)
    }
  } by {
    course_is_within(theory, evidence.known + target, @may_give, @barred, course, result.holds)
  }

  @predict(theory, evidence, assumed, @may_give)
}

// `holds` has all that the assumptions lead to in this branch, and only what follows from them.
pub spec fn Branch.is_fullest(
  self,
  theory: Theory,
  evidence: Evidence,
  assumed: [Fact],
  holds: [Bool],
) -> Bool {
  all_hold_in(holds, evidence.known + assumed)
    and obeys_unless_barred(holds, theory.rules, @may_give, @barred)
    and forward.is_sound(theory, evidence.known + assumed, @may_give, holds)
}

// Returns what each of these courses must have to fit, with these assumptions or any more. It's
// none if that's already too much.
pub fn Branch.settled(self, theory: Theory, evidence: Evidence, assumed: [Fact]) -> List<Bool>? {
  claim every target: List<Fact>, course: List<Bool> {
    if @has_fit(theory, evidence, target, course) and all_hold_in(course, assumed) {
      result is some(holds) and is_within(holds, course)
    }
  }

  claim if result is some(holds) {
    obeys(holds, theory.rules, [])
      and all_hold_in(holds, evidence.known + assumed)
      and are_apart(holds, @barred)
  }

  least = evidence.predict(theory, evidence.seen + assumed + @kept)
  if least.steps.any(step => @barred[step.fact]) { return none }
  if evidence.conflict_with(theory, least.holds) is not none { return none }

  least.holds
}

pub spec fn Branch.has_fit(
  self,
  theory: Theory,
  evidence: Evidence,
  assumed: [Fact],
  course: [Bool],
) -> Bool {
  evidence.fits(theory, assumed, course) and @has(theory, course)
}

// Bars the facts that plainly can't occur together with what's settled. It's none if what's settled
// can't occur itself.
pub fn Branch.without_rivals(self, theory: Theory, evidence: Evidence, assumed: [Fact]) -> Branch? {
  claim if result is some(narrowed) { is_within(narrowed.may_give, @may_give) }
  claim every target: List<Fact>, course: List<Bool> {
    if @has_fit(theory, evidence, target, course) and all_hold_in(course, assumed) {
      result is some(narrowed) and narrowed.has(theory, course)
    }
  }

  settled = try @settled(theory, evidence, assumed)
  var narrowed = copy self
  for fact in evidence.rivals_of(theory, settled, @barred) { narrowed.bar(fact) }
  narrowed
}

// Bars all that these courses couldn't have, even with every available assumption.
pub fn Branch.limited_to(self, theory: Theory, evidence: Evidence, available: [Fact]) -> Branch {
  claim is_within(result.may_give, @may_give)
  claim every target: List<Fact>, course: List<Bool> {
    if @has_fit(theory, evidence, target, course) and is_subset(target, available) {
      result.has(theory, course)
    }
  }

  upper_bound = @fullest(theory, evidence, available.filter(fact => not @barred[fact])).holds
  prove every target: List<Fact>, course: List<Bool> {
    if @has_fit(theory, evidence, target, course) and is_subset(target, available) {
      is_within(course, upper_bound)
    }
  }

  var narrowed = copy self
  for fact, may_hold in upper_bound {
    if not may_hold { narrowed.bar(fact) }
  }

  narrowed
}

pub type Verdict =
  | fits(Prediction)
  | falls_short(fullest: List<Bool>)  // Even the fullest course lacks a seen sign.
  | conflicts                         // Nothing in the branch fits, whatever more is assumed.
  | turns_on(Fact)

pub fn Branch.judge(self, theory: Theory, evidence: Evidence, assumed: [Fact]) -> Verdict {
  claim if result is :fits(course) { is_fitting(theory, evidence, assumed, course) }
  claim if result is :falls_short(holds) {
    @is_fullest(theory, evidence, assumed, holds) and not all_hold_in(holds, evidence.seen)
  }

  claim if result is :conflicts {
    every target: List<Fact>, course: List<Bool> {
      not (@has_fit(theory, evidence, target, course) and all_hold_in(course, assumed))
    }
  }

  fullest = @fullest(theory, evidence, assumed)
  if not evidence.is_explained_by(fullest.holds) { return :falls_short(fullest.holds) }
  if is_fit(theory, evidence, fullest) { return :fits(fullest) }

  settled = @settled(theory, evidence, assumed) else return :conflicts
  effects = fullest.sometimes_effects_behind(theory, evidence.seen)
  lean = @predict(theory, evidence, assumed, theory.marks(effects))
  if is_fit(theory, evidence, lean) { return :fits(lean) }

  :turns_on(
    clash_in(theory, evidence, lean).first_where(fact => not settled[fact])
      else panic("what's settled has no conflict")
  )
}

fn is_fit(theory: Theory, evidence: Evidence, prediction: Prediction) -> Bool {
  prediction.blocked is none and evidence.accepts(theory, prediction.holds)
}

// Returns facts that the prediction has, and that no fitting course in the branch has all of.
fn clash_in(theory: Theory, evidence: Evidence, prediction: Prediction) -> List<Fact> {
  if prediction.blocked is some(position) { return theory.rules[position].causes }

  match evidence.conflict_with(theory, prediction.holds)
      else panic("it has the signs, and doesn't fit") {
    :predicts_absent(sign) => [sign]
    :together(facts, _) => facts
  }
}

// Splits the courses on the fact, and returns those parts in which one might still fit.
pub fn Branch.parts(
  self,
  theory: Theory,
  evidence: Evidence,
  assumed: [Fact],
  fact: Fact,
) -> List<Branch> {
  claim every part in result { is_within(part.may_give, @may_give) }
  claim every target: List<Fact>, course: List<Bool> {
    if @has_fit(theory, evidence, target, course) and all_hold_in(course, assumed) {
      any part in result { part.has(theory, course) }
    }
  }

  (having, lacking) = @split(fact)
  var parts = List<Branch>()
  if having.without_rivals(theory, evidence, assumed) is some(part) { parts.push(part) }
  if lacking.without_rivals(theory, evidence, assumed) is some(part) { parts.push(part) }
  parts
}

pub fn Branch.find(self, theory: Theory, evidence: Evidence, assumed: [Fact]) -> Prediction? {
  claim if result is some(course) { is_fitting(theory, evidence, assumed, course) }
  claim every course: List<Bool> {
    if evidence.fits(theory, assumed, course) and @has(theory, course) { result is not none }
  }

  match @judge(theory, evidence, assumed) {
    :fits(course) => course
    :falls_short(holds) => {
      prove every course: List<Bool> {
        if @has_fit(theory, evidence, assumed, course) { is_within(course, holds) }
      } by {
        course_is_within(theory, evidence.known + assumed, @may_give, @barred, course, holds)
      }

      none
    }
    :conflicts => none
    :turns_on(fact) => {
      for part in @parts(theory, evidence, assumed, fact) {
        if part.find(theory, evidence, assumed) is some(course) { return course }
      }

      none
    }
  }
}

pub spec fn is_fitting(
  theory: Theory,
  evidence: Evidence,
  assumed: [Fact],
  course: Prediction,
) -> Bool {
  evidence.fits(theory, assumed, course.holds)
    and course.has_a_step_for_each()
    and shows_what_is_derived(course.steps, course.holds, evidence.known + assumed)
}

// The courses of one case, whatever is assumed.
pub type Courses {
  pub readonly theory: read Theory,
  pub readonly evidence: read Evidence,
  pub readonly root: Branch,
  pub readonly is_harmless: List<Bool>,
}
  claim @root.is_root(@theory, @evidence) and @evidence.are_harmless(@theory, @is_harmless)

pub fn Courses.new(theory: Theory, evidence: Evidence) -> Courses {
  claim identical(result.theory, theory) and identical(result.evidence, evidence)

  Courses {
    theory,
    evidence,
    root: Branch.root(theory, evidence),
    is_harmless: evidence.harmless_facts(theory),
  }
}

pub fn Courses.any_fits(self, assumed: [Fact]) -> Bool {
  claim result == @evidence.can_fit(@theory, assumed)

  @root.find(@theory, @evidence, assumed) is not none
}

pub fn Courses.predict(self, assumed: [Fact], gives: [Bool]) -> Prediction {
  @evidence.predict(@theory, assumed, gives)
}

// The next three return a fitting course of their kind, if there is one.

pub fn Courses.giving(self, assumed: [Fact], gives: [Bool]) -> Prediction? {
  claim if result is some(course) { is_fitting(@theory, @evidence, assumed, course) }

  course = @predict(assumed, gives)
  if @evidence.accepts(@theory, course.holds) { course } else { none }
}

pub fn Courses.having(self, assumed: [Fact], fact: Fact) -> Prediction? {
  claim (result is not none) == @evidence.can_fit_with(@theory, assumed, fact)
  claim if result is some(course) {
    is_fitting(@theory, @evidence, assumed, course) and holds_in(course.holds, fact)
  }

  @root.find(@theory, @evidence.seeing(fact), assumed)
}

pub fn Courses.lacking(self, assumed: [Fact], fact: Fact) -> Prediction? {
  claim (result is not none) == @evidence.can_fit_without(@theory, assumed, fact)
  claim if result is some(course) {
    @evidence.fits(@theory, assumed, course.holds) and not holds_in(course.holds, fact)
  }

  var without = copy @root
  without.bar(fact)
  without.find(@theory, @evidence.denying(fact), assumed)
}

// Unless what's settled has something barred, no bar stops what the ordinary rules give.
pub proof fn fullest_has_ordinary_effects(
  branch: Branch,
  theory: Theory,
  evidence: Evidence,
  assumed: [Fact],
  holds: [Bool],
  settled: [Bool],
) {
  require branch.is_fullest(theory, evidence, assumed, holds)
  require obeys(settled, theory.rules, []) and all_hold_in(settled, evidence.known + assumed)
  require are_apart(settled, branch.barred)
  claim every fact: Fact {
    if evidence.predicts(theory, assumed, fact) { holds_in(holds, fact) }
  }

  both = range_list(0, holds.size).map(fact => holds_in(holds, fact) and holds_in(settled, fact))
  prove obeys(both, theory.rules, []) and all_hold_in(both, evidence.known + assumed)
}

pub proof fn fullest_has_each_course(
  root: Branch,
  theory: Theory,
  evidence: Evidence,
  assumed: List<Fact>,
) {
  require root.is_root(theory, evidence)
  claim every course: List<Bool> {
    if evidence.fits(theory, assumed, course) {
      every fact: Fact {
        if holds_in(course, fact) {
          follows(theory.rules, evidence.known + assumed, fact, root.may_give)
        }
      }
    }
  } by {
    // A fitting course only has sometimes effects that the root may give.
    course_follows(theory, evidence.known + assumed, root.may_give, course)
  }
}
