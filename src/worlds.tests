// Small generated theories, and a slow model of what they mean that uses none of the real code.
import random
import ./evidence { Evidence }
import ./logic { Exclusion, Fact, Rule, Theory }

pub const fact_count = 8

// With so few facts, generated rules often share causes, chain and form cycles.
pub type SmallFact = Int where 0 <= it < fact_count

pub data SmallRule {
  cause: SmallFact,
  other_cause: SmallFact?,
  effect: SmallFact,
  is_sometimes: Bool = false,
}

pub fn SmallRule.causes(self) -> List<Fact> {
  if @other_cause is some(other) { [@cause, other] } else { [@cause] }
}

pub fn theory_of(rules: [SmallRule]) -> Theory {
  var theory = Theory.new()
  for _ in 0..fact_count { _ = theory.add_fact() }
  for line, rule in rules {
    theory.add_rule(Rule {
      causes: rule.causes(),
      effect: rule.effect,
      line,
      is_sometimes: rule.is_sometimes,
    })
  }

  theory
}

// Applies every rule once for each fact, which is enough for the longest chain.
pub fn consequences(rules: [SmallRule], given: [Fact]) -> Set<Fact> {
  var facts = Set.of(given)
  for _ in 0..fact_count {
    for rule in rules {
      if rule.causes().all(cause => facts.has(cause)) { _ = facts.add(rule.effect) }
    }
  }

  facts
}

pub data World {
  rules: List<SmallRule> = [],
  assumable: List<Fact> = [],
  exclusions: List<Exclusion> = [],
  evidence: Evidence = Evidence {},
}

// Drawn by hand, since most worlds of arbitrary values have no explanation at all.
pub fn random_world(seed: u64) -> World {
  var rng = random.new(seed), world = World {}
  for _ in 0..4 + rng.below(12) {
    other_cause: SmallFact? = if rng.below(3) == 0 {
      SmallFact(rng.below(fact_count))
    } else {
      none
    }

    effect = if rng.below(4) == 0 { rng.below(fact_count) } else { 4 + rng.below(4) }
    world.rules.push(SmallRule { cause: rng.below(fact_count), other_cause, effect })
  }

  for fact in 0..fact_count {
    is_cause = fact < 5
    if rng.below(10) < (if is_cause { 8 } else { 1 }) { world.assumable.push(fact) }
    match rng.below(if is_cause { 30 } else { 6 }) {
      0..=2 => if not is_cause or rng.below(3) == 0 { world.evidence.seen.push(fact) }
      3 => world.evidence.absent.push(fact)
      4 => world.evidence.unsure.push(fact)
      6..=7 => world.evidence.known.push(fact)
      else => {}
    }
  }

  for line in 0..rng.below(3) {
    var facts = List.filled_by(fact_count, fact => Fact(fact))
    rng.shuffle(edit facts)
    facts.truncate(2 + rng.below(2))
    world.exclusions.push(Exclusion { most: 1 + rng.below(facts.size - 1), facts, line })
  }

  world
}

pub fn World.theory(self) -> Theory {
  var theory = theory_of(@rules)
  for fact in @assumable { theory.allow_assuming(fact) }
  for exclusion in @exclusions { theory.add_exclusion(exclusion) }
  theory
}

pub fn World.predicted(self, assumed: [Fact]) -> Set<Fact> {
  consequences(@rules, @evidence.known + assumed)
}

pub fn World.allows(self, assumed: [Fact]) -> Bool {
  facts = @predicted(assumed)
  not @evidence.absent.any(sign => facts.has(sign))
    and @exclusions.all(group => group.facts.count(fact => facts.has(fact)) <= group.most)
}

fn World.fits(self, assumed: [Fact]) -> Bool {
  facts = @predicted(assumed)
  @evidence.seen.all(sign => facts.has(sign)) and @allows(assumed)
}

// Tries every set of assumptions, and keeps those that fit and contain no other that does.
pub fn World.explanations(self) -> List<List<Fact>> {
  var sets: List<List<Fact>> = [[]]
  for fact in @assumable { sets += sets.map(set => set + [fact]) }
  fitting = sets.filter(set => @fits(set))
  minimal = fitting.filter(set => {
    not fitting.any(other => other.size < set.size and other.all(fact => set.has(fact)))
  })

  minimal.sorted_by(set => (set.size, set[..]))
}
