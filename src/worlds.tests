// Small generated theories, and a slow model of what they mean that uses none of the real code.
import random
import ./evidence { Evidence }
import ./logic { Exclusion, Fact, Rule, Theory }

pub const fact_count = 8

// With so few facts, generated rules often share causes, chain and form cycles.
pub type SmallFact = Int where 0 <= it < fact_count

pub data SmallRule {
  cause: SmallFact,
  other_cause: SmallFact?,
  effect: SmallFact,
  is_sometimes: Bool = false,
}

pub fn SmallRule.causes(self) -> List<Fact> {
  if @other_cause is some(other) { [@cause, other] } else { [@cause] }
}

pub fn rule(cause: SmallFact, effect: SmallFact, other_cause: SmallFact? = none) -> SmallRule {
  SmallRule { cause, other_cause, effect }
}

pub fn sometimes(cause: SmallFact, effect: SmallFact, other_cause: SmallFact? = none) -> SmallRule {
  SmallRule { cause, other_cause, effect, is_sometimes: true }
}

pub fn theory_of(rules: [SmallRule]) -> Theory {
  var theory = Theory.new()
  for _ in 0..fact_count { _ = theory.add_fact() }
  for line, rule in rules {
    theory.add_rule(Rule {
      causes: rule.causes(),
      effect: rule.effect,
      line,
      is_sometimes: rule.is_sometimes,
    })
  }

  theory
}

// Applies every rule once for each fact, which is enough for the longest chain.
pub fn consequences(rules: [SmallRule], given: [Fact]) -> Set<Fact> {
  var facts = Set.of(given)
  for _ in 0..fact_count {
    for rule in rules {
      if rule.causes().all(cause => facts.has(cause)) { _ = facts.add(rule.effect) }
    }
  }

  facts
}

pub data World {
  rules: List<SmallRule> = [],
  assumable: List<Fact> = [],
  exclusions: List<Exclusion> = [],
  evidence: Evidence = Evidence {},
}

// Drawn by hand, since most worlds of arbitrary values have no explanation at all.
pub fn random_world(seed: u64) -> World {
  var rng = random.new(seed), world = World {}
  for _ in 0..4 + rng.below(12) {
    other_cause: SmallFact? = if rng.below(3) == 0 {
      SmallFact(rng.below(fact_count))
    } else {
      none
    }

    effect = if rng.below(4) == 0 { rng.below(fact_count) } else { 4 + rng.below(4) }
    world.rules.push(SmallRule { cause: rng.below(fact_count), other_cause, effect })
  }

  for fact in 0..fact_count {
    is_cause = fact < 5
    if rng.below(10) < (if is_cause { 8 } else { 1 }) { world.assumable.push(fact) }
    match rng.below(if is_cause { 30 } else { 6 }) {
      0..=2 => if not is_cause or rng.below(3) == 0 { world.evidence.seen.push(fact) }
      3 => world.evidence.absent.push(fact)
      4 => world.evidence.unsure.push(fact)
      6..=7 => world.evidence.known.push(fact)
      else => {}
    }
  }

  for line in 0..rng.below(3) {
    var facts = List.filled_by(fact_count, fact => Fact(fact))
    rng.shuffle(edit facts)
    facts.truncate(2 + rng.below(2))
    world.exclusions.push(Exclusion { most: 1 + rng.below(facts.size - 1), facts, line })
  }

  world
}

// About half of the rules are sometimes rules.
pub fn uncertain_world(seed: u64) -> World {
  var rng = random.new(~seed)
  var world = if rng.below(3) == 0 { random_world(seed) } else { tangled_world(edit rng) }
  world.loosen(edit rng)
  world
}

pub fn World.loosen(edit self, edit rng: random.Rng) {
  for edit rule in @rules {
    rule.is_sometimes = rng.below(4) < (if rule.cause < 3 { 3 } else { 1 })
  }
}

// Three causes lead to two signs, mostly by way of three facts that may conflict with anything.
fn tangled_world(edit rng: random.Rng) -> World {
  var world = World { assumable: [0, 1, 2], evidence: Evidence { seen: [6] } }
  for _ in 0..6 + rng.below(8) {
    other_cause: SmallFact? = if rng.below(4) == 0 { SmallFact(rng.below(6)) } else { none }
    cause = rng.below(6)
    effect = if (cause < 3) == (rng.below(6) > 0) { 3 + rng.below(3) } else { 6 + rng.below(2) }
    world.rules.push(SmallRule { cause, other_cause, effect })
  }

  if rng.below(3) == 0 { world.assumable = [0, 1, 3] }
  match rng.below(4) {
    0 => world.evidence.absent.push(7)
    1 | 2 => world.evidence.seen.push(7)
    else => {}
  }

  for line in 0..rng.below(4) {
    fact = 3 + rng.below(3)
    world.exclusions.push(Exclusion { facts: [rng.below(fact), fact], most: 1, line })
  }

  world
}

pub fn World.theory(self) -> Theory {
  var theory = theory_of(@rules)
  for fact in @assumable { theory.allow_assuming(fact) }
  for exclusion in @exclusions { theory.add_exclusion(exclusion) }
  theory
}

// Goes by the ordinary rules alone.
pub fn World.predicted(self, assumed: [Fact]) -> Set<Fact> {
  consequences(@rules.filter(rule => not rule.is_sometimes), @evidence.known + assumed)
}

pub fn World.allows(self, assumed: [Fact]) -> Bool {
  facts = @predicted(assumed)
  not @evidence.absent.any(sign => facts.has(sign))
    and @exclusions.all(group => group.facts.count(fact => facts.has(fact)) <= group.most)
}

// Starts with every sometimes effect withheld, and gives one more at a time, in every possible way.
fn World.courses(self, assumed: [Fact]) -> List<List<Fact>> {
  var courses = Set<List<Fact>>(), waiting: List<List<Fact>> = [copy assumed]
  while waiting.pop() is some(given) {
    course = @predicted(given).keys().sorted()
    if not courses.add(course) { continue }
    for rule in @rules {
      if not course.has(rule.effect) and rule.causes().all(cause => course.has(cause)) {
        waiting.push(course + [rule.effect])
      }
    }
  }

  courses.keys()
}

pub fn World.fitting_courses(self, assumed: [Fact]) -> List<List<Fact>> {
  @courses(assumed)
    .filter(course => @evidence.seen.all(sign => course.has(sign)) and @allows(course))
}

pub fn World.fits(self, assumed: [Fact]) -> Bool { not @fitting_courses(assumed).is_empty() }

pub fn World.assumption_sets(self) -> List<List<Fact>> {
  var sets: List<List<Fact>> = [[]]
  for fact in @assumable { sets += sets.map(set => set + [fact]) }
  sets
}

// Tries every set of assumptions, and keeps those that fit and contain no other that does.
pub fn World.explanations(self) -> List<List<Fact>> {
  fitting = @assumption_sets().filter(set => @fits(set))
  minimal = fitting.filter(set => {
    not fitting.any(other => other.size < set.size and other.all(fact => set.has(fact)))
  })

  minimal.sorted_by(set => (set.size, set[..]))
}
