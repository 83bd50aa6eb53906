// What the ranch has reported, and how a prediction is judged against it.
import ./backward
import ./forward { Prediction, shows_what_is_derived }
import ./logic {
  Fact, Theory, all_hold_in, are_apart, follows, holds_in, is_subset, leads_to, none_hold_in, obeys,
  union_of, is_within, has_its_causes, choice_makes_a_course,
}

// A fact that's in none of these lists is unknown.
pub data Evidence {
  seen: List<Fact> = [],    // Present, and to be explained.
  absent: List<Fact> = [],  // Confirmed absent.
  known: List<Fact> = [],   // Present, and needs no explanation.
  unsure: List<Fact> = [],  // Asked about, and still unknown.
}

pub type Conflict = predicts_absent(Fact) | together(facts: List<Fact>, line: Int)

// The definitions from here to `has_explanation` are the requirements, as the claims use them.

// This and `allows` go by the ordinary rules alone.
pub spec fn Evidence.predicts(self, theory: Theory, assumed: [Fact], fact: Int) -> Bool {
  follows(theory.rules, @known + assumed, fact, [])
}

pub spec fn Evidence.is_covered_by(self, theory: Theory, assumed: [Fact], gives: [Bool]) -> Bool {
  every sign in @seen { follows(theory.rules, @known + assumed, sign, gives) }
}

pub spec fn Evidence.allows(self, theory: Theory, assumed: [Fact]) -> Bool {
  (every sign in @absent { not @predicts(theory, assumed, sign) })
    and every exclusion in theory.exclusions {
      exclusion.facts.count(fact => @predicts(theory, assumed, fact)) <= exclusion.most
    }
}

pub spec fn Evidence.has_no_conflict(self, theory: Theory, world: [Bool]) -> Bool {
  (every sign in @absent { not holds_in(world, sign) }) and every exclusion in theory.exclusions {
    exclusion.facts.count(fact => holds_in(world, fact)) <= exclusion.most
  }
}

pub spec fn Evidence.fits(self, theory: Theory, assumed: [Fact], course: [Bool]) -> Bool {
  theory.has_course(@known + assumed, course)
    and all_hold_in(course, @seen)
    and @has_no_conflict(theory, course)
}

pub spec fn Evidence.can_fit(self, theory: Theory, assumed: [Fact]) -> Bool {
  any course: List<Bool> { @fits(theory, assumed, course) }
}

pub spec fn Evidence.can_fit_with(self, theory: Theory, assumed: [Fact], fact: Int) -> Bool {
  any course: List<Bool> { @fits(theory, assumed, course) and holds_in(course, fact) }
}

pub spec fn Evidence.can_fit_without(self, theory: Theory, assumed: [Fact], fact: Int) -> Bool {
  any course: List<Bool> {
    @fits(theory, assumed, course) and not holds_in(course, fact)
  }
}

pub spec fn Evidence.needs_all_of(self, theory: Theory, assumed: [Fact]) -> Bool {
  every fewer: List<Fact> {
    if is_subset(fewer, assumed) and @can_fit(theory, fewer) { is_subset(assumed, fewer) }
  }
}

pub spec fn Evidence.has_explanation(self, theory: Theory, assumed: [Fact]) -> Bool {
  (every fact in assumed { holds_in(theory.is_assumable, fact) })
    and @can_fit(theory, assumed)
    and @needs_all_of(theory, assumed)
}

pub spec fn Evidence.needs_at_least(self, theory: Theory, size: Int) -> Bool {
  every assumed: List<Fact> {
    if @has_explanation(theory, assumed) { assumed.size >= size }
  }
}

pub spec fn Evidence.can_fit_each(self, theory: Theory, explanations: [List<Fact>]) -> Bool {
  every assumed in explanations { @can_fit(theory, assumed) }
}

// The fact may be assumed, and the case doesn't rule it out by itself.
pub spec fn Evidence.may_assume(self, theory: Theory, fact: Fact) -> Bool {
  holds_in(theory.is_assumable, fact) and @allows(theory, @seen + [fact])
}

// Some assumptions that aren't ruled out by themselves would account for every sign.
pub spec fn Evidence.can_be_covered(self, theory: Theory) -> Bool {
  any assumed: List<Fact>, gives: List<Bool> {
    @is_covered_by(theory, assumed, gives) and every fact in assumed { @may_assume(theory, fact) }
  }
}

// These assumptions conflict with nothing, and the fact is a new one that bears on a sign which
// they aren't sure to give.
pub spec fn Evidence.could_help(self, theory: Theory, assumed: [Fact], fact: Fact) -> Bool {
  @allows(theory, assumed)
    and @may_assume(theory, fact)
    and not @predicts(theory, assumed, fact)
    and any sign in @seen {
      not @predicts(theory, assumed, sign) and leads_to(theory.rules, fact, sign)
    }
}

// Each assumption could help the ones before it.
pub spec fn Evidence.is_promising(self, theory: Theory, assumed: [Fact]) -> Bool {
  every at, fact in assumed { @could_help(theory, assumed[..at], fact) }
}

// Some promising set has reached the limit, and another assumption could still help it.
pub spec fn Evidence.outgrows(self, theory: Theory, limit: Int) -> Bool {
  opaque
  any assumed: List<Fact> {
    assumed.size == limit
      and @is_promising(theory, assumed)
      and any fact: Fact { @could_help(theory, assumed, fact) }
  }
}

pub fn Evidence.is_present(self, fact: Fact) -> Bool { @seen.has(fact) or @known.has(fact) }

pub fn Evidence.mentions(self, fact: Fact) -> Bool {
  @seen.has(fact) or @absent.has(fact) or @known.has(fact) or @unsure.has(fact)
}

// One that the ranch is unsure of is still unknown.
pub spec fn Evidence.is_unknown_circumstance(self, theory: Theory, fact: Fact) -> Bool {
  theory.is_circumstance(fact) and not (@seen + @known + @absent).has(fact)
}

pub fn Evidence.unknown_circumstances(self, theory: Theory) -> List<Fact> {
  claim every fact: Fact { result.has(fact) == @is_unknown_circumstance(theory, fact) }

  theory.facts().filter(fact => {
    theory.role(fact) is :circumstance and not @is_present(fact) and not @absent.has(fact)
  })
}

// The same case, with one more fact known.
pub fn Evidence.knowing(self, fact: Fact) -> Evidence {
  claim result.known == @known + [fact] and result.seen == @seen and result.absent == @absent

  Evidence { ..self, known: @known + [fact] }
}

// The same case, with one more fact seen.
pub fn Evidence.seeing(self, fact: Fact) -> Evidence {
  claim result.seen == @seen + [fact] and result.known == @known and result.absent == @absent

  Evidence { ..self, seen: @seen + [fact] }
}

// The same case, with one more fact confirmed absent.
pub fn Evidence.denying(self, fact: Fact) -> Evidence {
  claim result.absent == @absent + [fact] and result.known == @known and result.seen == @seen

  Evidence { ..self, absent: @absent + [fact] }
}

// Runs these assumptions forward, along with what's known.
pub fn Evidence.predict(self, theory: Theory, assumed: [Fact], gives: [Bool] = []) -> Prediction {
  claim result.holds.size == theory.fact_count()
  claim obeys(result.holds, theory.rules, gives) and all_hold_in(result.holds, @known + assumed)
  claim @is_prediction(theory, assumed, gives, result.holds)
  claim theory.has_course(@known + assumed, result.holds)
  claim result.has_a_step_for_each()
  claim shows_what_is_derived(result.steps, result.holds, @known + assumed)

  prediction = forward.predict(theory, @known + assumed, gives)
  proof choice_makes_a_course(theory, @known + assumed, gives, prediction.holds)
  prediction
}

pub spec fn Evidence.is_prediction(
  self,
  theory: Theory,
  assumed: [Fact],
  gives: [Bool],
  holds: [Bool],
) -> Bool {
  holds.size == theory.is_assumable.size and every fact: Fact {
    holds_in(holds, fact) == follows(theory.rules, @known + assumed, fact, gives)
  }
}

pub fn Evidence.is_explained_by(self, holds: [Bool]) -> Bool { @seen.all(sign => holds[sign]) }

pub fn Evidence.conflict_with(self, theory: Theory, holds: [Bool]) -> Conflict? {
  claim (result is none) == @has_no_conflict(theory, holds)

  for sign in @absent {
    if holds[sign] { return :predicts_absent(sign) }
  }

  for exclusion in theory.exclusions {
    if exclusion.facts.count(fact => holds[fact]) > exclusion.most {
      return :together(exclusion.facts.filter(fact => holds[fact]), exclusion.line)
    }
  }

  none
}

pub fn Evidence.accepts(self, theory: Theory, holds: [Bool]) -> Bool {
  @is_explained_by(holds) and @conflict_with(theory, holds) is none
}

// Says why no explanation, of any size, can include these assumptions. The seen signs are taken as
// given here, since every explanation has to predict them.
pub fn Evidence.objection_to(self, theory: Theory, assumed: [Fact]) -> Conflict? {
  claim (result is none) == @allows(theory, @seen + assumed)

  @conflict_with(theory, @predict(theory, @seen + assumed).holds)
}

// Returns facts that can't join the settled ones, without a conflict or a fact that's barred. It
// only looks one rule back from each such fact, so it may miss some.
pub fn Evidence.rivals_of(self, theory: Theory, settled: [Bool], barred: [Bool]) -> Set<Fact> {
  claim @are_rivals(theory, settled, barred, result.keys())

  var rivals = Set.of(@absent)
  for fact, is_barred in barred {
    invariant @are_rivals(theory, settled, barred, rivals.keys())

    if is_barred { _ = rivals.add(fact) }
  }

  for exclusion in theory.exclusions {
    invariant @are_rivals(theory, settled, barred, rivals.keys())

    if exclusion.facts.count(fact => settled[fact]) >= exclusion.most {
      rivals.extend(exclusion.facts.filter(fact => not settled[fact]))
    }
  }

  // If an ordinary rule for a rival lacks just one cause, that's a rival too.
  var waiting = rivals.keys()
  while waiting.pop() is some(effect) {
    invariant @are_rivals(theory, settled, barred, rivals.keys())
      and is_subset(waiting, rivals.keys())

    for position in theory.ordinary_rules_causing[effect] {
      invariant @are_rivals(theory, settled, barred, rivals.keys())
        and is_subset(waiting, rivals.keys())
      invariant rivals.has(effect)

      causes = theory.rules[position].causes
      cause = causes.first_where(fact => not settled[fact]) else panic("no rival is settled")
      if causes.all(fact => fact == cause or settled[fact]) and rivals.add(cause) {
        waiting.push(cause)
      }
    }
  }

  rivals
}

spec fn Evidence.are_rivals(
  self,
  theory: Theory,
  settled: [Bool],
  barred: [Bool],
  facts: [Fact],
) -> Bool {
  every world: List<Bool> {
    if is_within(settled, world)
        and are_apart(world, barred)
        and obeys(world, theory.rules, [])
        and @has_no_conflict(theory, world) {
      none_hold_in(world, facts)
    }
  }
}

// Marks facts that can't spoil a fitting course: those that it has anyway as seen signs, and those
// that lead to nothing that's absent or excluded.
pub fn Evidence.harmless_facts(self, theory: Theory) -> List<Bool> {
  claim @are_harmless(theory, result)

  risky =
    backward.all_causes(theory, @absent + theory.exclusions.flat_map(exclusion => exclusion.facts))
  is_seen = theory.marks(@seen)
  is_harmless = theory.facts().map(fact => is_seen[fact] or not risky.has(fact))
  prove @keeps_apart(theory, is_harmless, risky.keys())
  is_harmless
}

pub spec fn Evidence.are_harmless(self, theory: Theory, is_harmless: [Bool]) -> Bool {
  opaque

  claim if result { is_harmless.size == theory.is_assumable.size }

  is_harmless.size == theory.is_assumable.size
    and any risky: List<Fact> { @keeps_apart(theory, is_harmless, risky) }
}

// All that could lead to a conflict is risky, and only a seen sign is both risky and harmless.
spec fn Evidence.keeps_apart(self, theory: Theory, is_harmless: [Bool], risky: [Fact]) -> Bool {
  has_its_causes(theory.rules, risky)
    and is_subset(@absent, risky)
    and (every exclusion in theory.exclusions { is_subset(exclusion.facts, risky) })
    and every fact in risky {
      if holds_in(is_harmless, fact) { @seen.has(fact) }
    }
}

// Returns the facts that may be assumed, and that meet no objection by themselves.
pub fn Evidence.open_assumptions(self, theory: Theory) -> List<Fact> {
  claim every fact in result { @may_assume(theory, fact) }
  claim every assumed: List<Fact> {
    if @has_explanation(theory, assumed) { is_subset(assumed, result) }
  }

  prove every assumed: List<Fact>, course: List<Bool> {
    if @fits(theory, assumed, course) {
      every fact in assumed { @allows(theory, @seen + [fact]) }
    }
  }

  theory.facts().filter(fact => theory.is_assumable[fact] and @objection_to(theory, [fact]) is none)
}

proof fn part_has_no_conflict(evidence: Evidence, theory: Theory, part: [Bool], world: [Bool]) {
  require evidence.has_no_conflict(theory, world) and is_within(part, world)
  claim evidence.has_no_conflict(theory, part)
}

// Whatever a fitting course has is safe to add to the evidence, or to assume.
pub proof fn allows_part_of_course(
  evidence: Evidence,
  theory: Theory,
  assumed: [Fact],
  course: [Bool],
  part: [Fact],
) {
  require evidence.fits(theory, assumed, course)
  claim if all_hold_in(course, part) { evidence.allows(theory, part) }
}

// Assumptions fit if they account for the signs without leaving a world that has no conflict.
pub proof fn fits_within(
  evidence: Evidence,
  theory: Theory,
  assumed: [Fact],
  gives: [Bool],
  world: [Bool],
) {
  require world.size == theory.is_assumable.size and evidence.has_no_conflict(theory, world)
  require obeys(world, theory.rules, gives) and all_hold_in(world, evidence.known + assumed)
  require evidence.is_covered_by(theory, assumed, gives)
  claim evidence.can_fit(theory, assumed)

  given = evidence.known + assumed
  course = range_list(0, world.size).map(fact => follows(theory.rules, given, fact, gives))
  choice_makes_a_course(theory, given, gives, course)
  part_has_no_conflict(evidence, theory, course, world)
}

// Take any of a fitting set of assumptions, and any harmless facts. They fit too, if they account
// for the signs when the sometimes rules give what they did, and what's harmless.
pub proof fn harmless_change_fits(
  evidence: Evidence,
  theory: Theory,
  is_harmless: [Bool],
  assumed: [Fact],
  course: [Bool],
  others: [Fact],
) {
  require evidence.are_harmless(theory, is_harmless) and evidence.fits(theory, assumed, course)
  require every fact in others { assumed.has(fact) or holds_in(is_harmless, fact) }
  claim if evidence.is_covered_by(theory, others, union_of(course, is_harmless)) {
    evidence.can_fit(theory, others)
  }

  // Even if all that isn't risky held, nothing more that's risky would.
  gives = union_of(course, is_harmless)
  prove every risky: List<Fact> {
    if evidence.keeps_apart(theory, is_harmless, risky)
        and evidence.is_covered_by(theory, others, gives) {
      evidence.can_fit(theory, others)
    }
  } by {
    fuller = range_list(0, course.size).map(fact => not risky.has(fact) or holds_in(course, fact))
    prove every fact in risky { holds_in(fuller, fact) == holds_in(course, fact) }
    prove every fact in risky { holds_in(gives, fact) == holds_in(course, fact) }
    prove evidence.has_no_conflict(theory, fuller)
    fits_within(evidence, theory, others, gives, fuller)
  }
}

pub proof fn same_set_fits(evidence: Evidence, theory: Theory, assumed: [Fact], reordered: [Fact]) {
  require evidence.can_fit(theory, assumed)
  require is_subset(assumed, reordered) and is_subset(reordered, assumed)
  claim evidence.can_fit(theory, reordered)
}

// A set that fits, and is no larger than any explanation, is one.
pub proof fn smallest_fit_explains(evidence: Evidence, theory: Theory, assumed: List<Fact>) {
  require evidence.needs_at_least(theory, assumed.size) and evidence.can_fit(theory, assumed)
  require all_hold_in(theory.is_assumable, assumed)
  claim evidence.has_explanation(theory, assumed)
  decreases assumed.size

  prove every fewer: List<Fact> {
    if is_subset(fewer, assumed) and evidence.can_fit(theory, fewer) { is_subset(assumed, fewer) }
  } by {
    part = assumed.filter(fact => fewer.has(fact))
    same_set_fits(evidence, theory, fewer, part)
    if part.size < assumed.size { smallest_fit_explains(evidence, theory, part) }
    prove part.size == assumed.size
  }
}

pub proof fn order_is_ignored(
  evidence: Evidence,
  theory: Theory,
  assumed: [Fact],
  reordered: [Fact],
) {
  require evidence.has_explanation(theory, assumed)
  require is_subset(assumed, reordered) and is_subset(reordered, assumed)
  claim evidence.has_explanation(theory, reordered)
}

pub proof fn stays_promising(evidence: Evidence, theory: Theory, assumed: [Fact], fact: Fact) {
  require evidence.is_promising(theory, assumed) and evidence.could_help(theory, assumed, fact)
  claim evidence.is_promising(theory, assumed + [fact])
}

proof fn promising_set_is_small(evidence: Evidence, theory: Theory, assumed: [Fact]) {
  require evidence.is_promising(theory, assumed)
  claim assumed.size <= theory.is_assumable.count(is_marked => is_marked)

  assumable =
    range_list(0, theory.is_assumable.size).filter(fact => holds_in(theory.is_assumable, fact))

  // What's assumed is predicted, so no assumption can come twice.
  prove every at, fact in assumed { not assumed[..at].has(fact) }
  prove every fact in assumed { range_list(0, theory.is_assumable.size)[fact] == fact }
  pigeonhole(assumed, fact => Int(fact), assumable)
}

pub proof fn limit_is_below_cause_count(evidence: Evidence, theory: Theory, limit: Int) {
  claim if evidence.outgrows(theory, limit) {
    limit < theory.is_assumable.count(is_marked => is_marked)
  }

  prove every assumed: List<Fact> {
    every fact: Fact {
      if evidence.is_promising(theory, assumed) and evidence.could_help(theory, assumed, fact) {
        assumed.size < theory.is_assumable.count(is_marked => is_marked)
      }
    }
  } by {
    promising_set_is_small(evidence, theory, assumed + [fact])
  }
}
