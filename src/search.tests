import random
import ./logic { Exclusion, Rule }
import ./worlds { World, random_world, rule, sometimes, uncertain_world }

fn found(world: World, limit: Size) -> Findings { explain(world.theory(), world.evidence, limit) }

fn apart(fact: Fact, other: Fact) -> Exclusion {
  Exclusion { facts: [fact, other], most: 1, line: 0 }
}

// 0 causes both signs, while 1 and 2 cause one each.
fn one_or_two() -> World {
  World {
    rules: [rule(0, 5), rule(0, 6), rule(0, 7), rule(1, 5), rule(2, 6)],
    assumable: [0, 1, 2],
    evidence: Evidence { seen: [5, 6] },
  }
}

expect found(one_or_two(), 2) == Findings { explanations: [[0], [1, 2]] }
expect found(one_or_two(), 1) == Findings { explanations: [[0]], is_cut_short: true }
expect found(one_or_two(), 0) == Findings { is_cut_short: true }

test "an absent sign or an exclusion removes an explanation" {
  absent = Evidence { seen: [5, 6], absent: [7] }
  expect found(World { ..one_or_two(), evidence: absent }, 2) == Findings { explanations: [[1, 2]] }
  exclusion = Exclusion { facts: [1, 2], most: 1, line: 1 }
  expect found(World { ..one_or_two(), exclusions: [exclusion] }, 2)
    == Findings { explanations: [[0]] }
}

test "what's known isn't assumed, and may be all that's needed" {
  partly = Evidence { seen: [5, 6], known: [1] }
  expect found(World { ..one_or_two(), evidence: partly }, 1)
    == Findings { explanations: [[0], [2]] }
  wholly = Evidence { seen: [5, 6], known: [0] }
  expect found(World { ..one_or_two(), evidence: wholly }, 0) == Findings { explanations: [[]] }
}

test "the limit isn't blamed for a sign that nothing could explain" {
  world = World {
    rules: [rule(0, 5), rule(1, 6, other_cause: 3)],
    assumable: [0, 1],
    evidence: Evidence { seen: [5, 6] },
  }

  expect found(world, each(0, 1, 2)) == Findings {}
}

fn expect_same_as_model(world: World) {
  all = world.explanations()
  for limit in 0..=world.assumable.size {
    findings = found(world, limit)
    expect findings.explanations == all.filter(set => set.size <= limit)
    if all.any(set => set.size > limit) { expect findings.is_cut_short }
  }

  expect not found(world, world.assumable.size).is_cut_short
}

test "finds what trying every set of assumptions finds" (seed: u64) {
  expect_same_as_model(random_world(seed))
}

test "agrees with the model on a fixed sample, which has worlds of every kind" {
  var none_found = 0, several = 0, large = 0
  for seed in 0..2000 {
    world = random_world(u64(seed))
    expect_same_as_model(world)
    all = world.explanations()
    if all.is_empty() { none_found += 1 }
    if all.size > 1 { several += 1 }
    if all.any(set => set.size > 1) { large += 1 }
  }

  expect none_found >= 50 and several >= 50 and large >= 50
}

test "a set that can give each sign, but not both at once, still grows" {
  world = World {
    rules: [sometimes(0, 4), sometimes(0, 5), rule(4, 6), rule(5, 7), rule(1, 7)],
    assumable: [0, 1],
    exclusions: [apart(4, 5)],
    evidence: Evidence { seen: [6, 7] },
  }

  expect found(world, 2) == Findings { explanations: [[0, 1]] }
}

test "the limit isn't blamed for a conflict that no other cause could avoid" {
  world = World {
    rules: [
      sometimes(0, 4),
      sometimes(0, 5),
      sometimes(1, 4),
      sometimes(1, 5),
      rule(4, 6),
      rule(5, 7),
    ],
    assumable: [0, 1],
    exclusions: [apart(4, 5)],
    evidence: Evidence { seen: [6, 7] },
  }

  expect found(world, 1) == Findings {}
}

test "two assumptions may be to spare, though neither is by itself" {
  world = World {
    rules: [rule(1, 4, other_cause: 2), rule(4, 6, other_cause: 0), sometimes(0, 5), rule(5, 6)],
    assumable: [0, 1, 2],
    exclusions: [apart(1, 5), apart(2, 5)],
    evidence: Evidence { seen: [6] },
  }

  expect world.fits([0, 1, 2]) and not world.fits([0, 1]) and not world.fits([0, 2])
  expect found(world, 3) == Findings { explanations: [[0]] }
}

test "with sometimes rules, finds what trying every set and every course finds" (seed: u64) {
  expect_same_as_model(uncertain_world(seed))
}

test "with sometimes rules, agrees with the model on a fixed sample" {
  for seed in 0..5000 { expect_same_as_model(uncertain_world(u64(seed))) }
}

// Rules in which no cause is used twice, so that the explanations can be counted as they're built.
type Forest { rng: random.Rng, theory: Theory = Theory.new(), rules: List<Rule> = [] }

// Returns new facts, and the size of each explanation of them all.
fn Forest.add_facts(edit self, count: Int, depth: Int) -> (List<Fact>, List<Int>) {
  var facts = List<Fact>(), sizes: List<Int> = [0]
  for _ in 0..count {
    fact = @theory.add_fact()
    facts.push(fact)
    ways = @add_causes(fact, depth)
    sizes = sizes.flat_map(size => ways.map(way => size + way))
  }

  (facts, sizes)
}

// Returns the size of each explanation of the effect.
fn Forest.add_causes(edit self, effect: Fact, depth: Int) -> List<Int> {
  if depth == 0 {
    @theory.allow_assuming(effect)
    return [1]
  }

  var sizes = List<Int>()
  for _ in 0..1 + @rng.below(3) {
    (count, below) = (1 + @rng.below(3), @rng.below(depth))
    (causes, ways) = @add_facts(count, below)
    @rules.push(Rule { causes, effect, line: 0 })
    sizes += ways
  }

  sizes
}

test "if rules share no cause, the search is cut short just when an explanation is too large" (
  seed: u64,
) {
  var rng = random.new(seed), forest = Forest { rng: random.new(~seed) }
  (seen, sizes) = forest.add_facts(1 + rng.below(2), 2)
  rng.shuffle(edit forest.rules)
  has_sometimes = each(false, true)
  for rule in forest.rules {
    forest.theory.add_rule(Rule { ..rule, is_sometimes: has_sometimes and rng.below(2) == 0 })
  }

  largest = sizes.max() else panic("every fact has a cause")
  for limit in [rng.below(largest), largest] {
    findings = explain(forest.theory, Evidence { seen }, limit)
    expect findings.explanations.map(set => Int(set.size))
      == sizes.filter(size => size <= limit).sorted()
    expect findings.is_cut_short == (limit < largest)
  }
}
