// Cause-and-effect rules, with facts as numbers. Names and wording are the rulebook's business.

// Something that may hold in a herd: a cause, a sign or a circumstance. Facts count up from 0.
pub type Fact = Size

// When all the causes hold, so does the effect, unless this is a sometimes rule that withholds it.
pub data Rule { causes: List<Fact>, effect: Fact, line: Int, is_sometimes: Bool = false }

// No more than `most` of these facts can hold together.
pub data Exclusion { facts: List<Fact>, most: Size, line: Int }

// A circumstance is neither assumable nor caused by any rule, so it only holds if it's known.
pub type Role = assumable | effect | circumstance

// A rule as it's listed under one of its causes, with enough of it that running the rules forward
// seldom has to look the rule up.
pub data Trigger {
  position: Size,
  effect: Fact,
  partner: Fact,  // Another of its causes, or the same one if it has no other.
  is_sometimes: Bool,
  has_more_causes: Bool,
}

pub type Theory {
  pub readonly rules: List<Rule> = [],
  pub readonly exclusions: List<Exclusion> = [],
  // The rest have an item for each fact. The indexes give positions in `rules`.
  pub readonly is_assumable: List<Bool> = [],
  pub readonly rules_needing: List<List<Trigger>> = [],
  pub readonly rules_causing: List<List<Size>> = [],
  pub readonly ordinary_rules_causing: List<List<Size>> = [],
}
  claim @rules_needing.size == @is_assumable.size and @rules_causing.size == @is_assumable.size
  claim every rule in @rules { rule.causes.size > 0 and rule.effect < @is_assumable.size }
  // The indexes leave no rule out.
  claim every position, rule in @rules {
    every cause in rule.causes { is_triggered(@rules_needing, cause, position) }
  }
  claim every position, rule in @rules { is_listed(@rules_causing, rule.effect, position) }
  // No rule is listed as causing a fact that it doesn't.
  claim every fact, positions in @rules_causing {
    every position in positions { position < @rules.size and @rules[position].effect == fact }
  }
  claim every fact, positions in @ordinary_rules_causing {
    every position in positions {
      position < @rules.size
        and @rules[position].effect == fact
        and not @rules[position].is_sometimes
    }
  }
  // Each trigger is true to its rule.
  claim every fact, triggers in @rules_needing {
    every trigger in triggers {
      trigger.position < @rules.size and trigger.stands_for(@rules[trigger.position], fact)
    }
  }

pub spec fn Trigger.stands_for(self, rule: Rule, cause: Int) -> Bool {
  @effect == rule.effect
    and @is_sometimes == rule.is_sometimes
    and rule.causes.has(@partner)
    and (@has_more_causes or every other in rule.causes { other == cause or other == @partner })
}

spec fn is_triggered(index: [List<Trigger>], fact: Int, position: Int) -> Bool {
  0 <= fact < index.size and any trigger in index[fact] { trigger.position == position }
}

pub spec fn is_listed(index: [List<Size>], fact: Int, position: Int) -> Bool {
  0 <= fact < index.size and any listed in index[fact] { listed == position }
}

// A world says, for each fact, whether it holds.
pub spec fn holds_in(world: [Bool], fact: Int) -> Bool { 0 <= fact < world.size and world[fact] }

pub spec fn all_hold_in(world: [Bool], facts: [Fact]) -> Bool {
  every fact in facts { holds_in(world, fact) }
}

pub spec fn none_hold_in(world: [Bool], facts: [Fact]) -> Bool {
  every fact in facts { not holds_in(world, fact) }
}

pub spec fn is_within(world: [Bool], larger: [Bool]) -> Bool {
  every fact in 0..world.size {
    if world[fact] { holds_in(larger, fact) }
  }
}

pub spec fn are_apart(world: [Bool], other: [Bool]) -> Bool {
  every fact in 0..world.size { not (world[fact] and holds_in(other, fact)) }
}

pub spec fn union_of(world: [Bool], other: [Bool]) -> [Bool] {
  claim result.size == world.size
  claim every fact: Fact {
    holds_in(result, fact)
      == (holds_in(world, fact) or (fact < world.size and holds_in(other, fact)))
  }

  range_list(0, world.size).map(fact => holds_in(world, fact) or holds_in(other, fact))
}

// Throughout the program, `gives` marks the effects that sometimes rules give. They withhold the
// rest, so where it's empty, only the ordinary rules count.
pub spec fn is_in_force(rule: Rule, gives: [Bool]) -> Bool {
  not rule.is_sometimes or holds_in(gives, rule.effect)
}

pub spec fn obeys(world: [Bool], rules: [Rule], gives: [Bool]) -> Bool {
  every rule in rules {
    if is_in_force(rule, gives) and all_hold_in(world, rule.causes) { holds_in(world, rule.effect) }
  }
}

// It obeys the rules too, apart from those that would give a barred fact.
pub spec fn obeys_unless_barred(
  world: [Bool],
  rules: [Rule],
  gives: [Bool],
  barred: [Bool],
) -> Bool {
  every rule in rules {
    if is_in_force(rule, gives) and all_hold_in(world, rule.causes) {
      holds_in(world, rule.effect) or holds_in(barred, rule.effect)
    }
  }
}

// What rules mean: a fact follows if it holds in every world that obeys them and has the given
// facts.
pub spec fn follows(rules: [Rule], given: [Fact], fact: Int, gives: [Bool]) -> Bool {
  every world: List<Bool> {
    if obeys(world, rules, gives) and all_hold_in(world, given) { holds_in(world, fact) }
  }
}

// A course is one way that things could go. It has the given facts and obeys the ordinary rules,
// and all that it has follows when the sometimes rules give just the effects that are in it.
pub spec fn Theory.has_course(self, given: [Fact], course: [Bool]) -> Bool {
  opaque
  course.size == @is_assumable.size
    and all_hold_in(course, given)
    and obeys(course, @rules, [])
    and every fact: Fact {
      if holds_in(course, fact) { follows(@rules, given, fact, course) }
    }
}

pub spec fn gives_only(rules: [Rule], course: [Bool], gives: [Bool]) -> Bool {
  every rule in rules {
    if holds_in(course, rule.effect) { is_in_force(rule, gives) }
  }
}

// The fact is the sign, or a chain of rules could use it on the way there. That is, it's in every
// set that has the sign, and has the causes of whatever it has.
pub spec fn leads_to(rules: [Rule], fact: Fact, sign: Fact) -> Bool {
  every facts: List<Fact> {
    if facts.has(sign) and has_its_causes(rules, facts) { facts.has(fact) }
  }
}

pub spec fn has_its_causes(rules: [Rule], facts: [Fact]) -> Bool {
  every rule in rules {
    if facts.has(rule.effect) { is_subset(rule.causes, facts) }
  }
}

pub spec fn is_subset(some_facts: [Fact], facts: [Fact]) -> Bool {
  every fact in some_facts { facts.has(fact) }
}

pub fn Rule.applies(self, gives: [Bool]) -> Bool {
  claim result == is_in_force(self, gives)

  not @is_sometimes or has_mark(gives, @effect)
}

// An empty list marks nothing.
pub fn has_mark(marks: [Bool], fact: Fact) -> Bool {
  claim result == holds_in(marks, fact)

  fact < marks.size and marks[fact]
}

pub fn Theory.new() -> Theory { Theory {} }

pub fn Theory.fact_count(self) -> Size { @is_assumable.size }

pub fn Theory.facts(self) -> List<Fact> {
  claim every fact in 0..@fact_count() { result[fact] == fact }
  claim every fact: Fact { result.has(fact) == (fact < @fact_count()) }

  List.filled_by(@fact_count(), fact => Fact(fact))
}

// Says, for each fact, whether it's one of these.
pub fn Theory.marks(self, facts: [Fact]) -> List<Bool> {
  claim result.size == @fact_count()
  claim every fact: Fact { holds_in(result, fact) == facts.has(fact) }

  var is_marked = List.filled(@fact_count(), false)
  for fact in facts { is_marked[fact] = true }
  is_marked
}

pub fn Theory.role(self, fact: Fact) -> Role {
  claim (result is :effect)
    == (not @is_assumable[fact] and any rule in @rules { rule.effect == fact })
  claim (result is :circumstance) == @is_circumstance(fact)

  if @is_assumable[fact] { return :assumable }
  if @rules_causing[fact].is_empty() { :circumstance } else { :effect }
}

pub spec fn Theory.is_circumstance(self, fact: Fact) -> Bool {
  fact < @is_assumable.size
    and not @is_assumable[fact]
    and every rule in @rules { rule.effect != fact }
}

pub fn Theory.add_fact(edit self) -> Fact {
  @is_assumable.push(false)
  @rules_needing.push([])
  @rules_causing.push([])
  @ordinary_rules_causing.push([])
  @fact_count() - 1
}

pub fn Theory.allow_assuming(edit self, fact: Fact) { @is_assumable[fact] = true }

pub fn Theory.add_rule(edit self, take rule: Rule) {
  require not rule.causes.is_empty()
  require rule.effect < @fact_count(), every cause in rule.causes { cause < @fact_count() }

  position = @rules.size
  for at, cause in rule.causes {
    invariant every earlier in rule.causes[..at] { is_triggered(@rules_needing, earlier, position) }

    @rules_needing[cause].push(Trigger {
      position,
      effect: rule.effect,
      partner: rule.causes[if at == 0 { rule.causes.size - 1 } else { 0 }],
      is_sometimes: rule.is_sometimes,
      has_more_causes: rule.causes.size > 2,
    })
  }

  @rules_causing[rule.effect].push(position)
  if not rule.is_sometimes { @ordinary_rules_causing[rule.effect].push(position) }
  @rules.push(rule)
}

pub fn Theory.add_exclusion(edit self, take exclusion: Exclusion) { @exclusions.push(exclusion) }

// However the sometimes rules choose, what follows is a course.
pub proof fn choice_makes_a_course(theory: Theory, given: [Fact], gives: [Bool], course: [Bool]) {
  require course.size == theory.is_assumable.size
  require all_hold_in(course, given) and obeys(course, theory.rules, gives)
  require every fact: Fact {
    if holds_in(course, fact) { follows(theory.rules, given, fact, gives) }
  }

  claim theory.has_course(given, course)

  prove every world: List<Bool> {
    if obeys(world, theory.rules, course) and all_hold_in(world, given) {
      every fact: Fact {
        if holds_in(course, fact) { holds_in(world, fact) }
      }
    }
  } by {
    both = range_list(0, course.size).map(fact => holds_in(course, fact) and holds_in(world, fact))
    prove obeys(both, theory.rules, gives) and all_hold_in(both, given)
  }
}

// And each course comes from a choice, or is part of what follows from a more generous one.
pub proof fn course_follows(theory: Theory, given: [Fact], gives: [Bool], course: [Bool]) {
  require theory.has_course(given, course) and gives_only(theory.rules, course, gives)
  claim every fact: Fact {
    if holds_in(course, fact) { follows(theory.rules, given, fact, gives) }
  }
}

// A course that has nothing barred stays within what the rules can reach without those facts.
pub proof fn course_is_within(
  theory: Theory,
  given: [Fact],
  gives: [Bool],
  barred: [Bool],
  course: [Bool],
  world: [Bool],
) {
  require theory.has_course(given, course)
  require gives_only(theory.rules, course, gives) and are_apart(course, barred)
  require obeys_unless_barred(world, theory.rules, gives, barred) and all_hold_in(world, given)
  claim is_within(course, world)

  both = range_list(0, course.size).map(fact => holds_in(course, fact) and holds_in(world, fact))
  prove obeys(both, theory.rules, course) and all_hold_in(both, given)
}

pub proof fn more_follows(
  rules: [Rule],
  given: [Fact],
  gives: [Bool],
  more: [Fact],
  gives_more: [Bool],
) {
  require is_subset(given, more) and is_within(gives, gives_more)
  claim every fact: Fact {
    if follows(rules, given, fact, gives) { follows(rules, more, fact, gives_more) }
  }
}
