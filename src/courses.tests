import ./logic { Exclusion }
import ./worlds { World, sometimes, uncertain_world }

fn can_fit(world: World, assumed: [Fact]) -> Bool {
  theory = world.theory()
  Courses(theory, world.evidence).any_fits(assumed)
}

test "one course has to give all the signs, and may take a longer way to avoid a conflict" {
  var world = World {
    rules: [sometimes(0, 1), sometimes(0, 2), sometimes(1, 6), sometimes(2, 7)],
    exclusions: [Exclusion { facts: [1, 2], most: 1, line: 0 }],
    evidence: Evidence { seen: [6, 7] },
  }

  expect not can_fit(world, [0])
  world.rules += [sometimes(0, 3), sometimes(3, 4), sometimes(4, each(6, 7))]
  expect can_fit(world, [0])
}

fn expect_same_as_model(world: World) {
  theory = world.theory()
  courses = Courses(theory, world.evidence)
  for assumed in world.assumption_sets() {
    fitting = world.fitting_courses(assumed)
    expect courses.any_fits(assumed) == not fitting.is_empty()
  }
}

test "finds what trying every course finds" (seed: u64) {
  expect_same_as_model(uncertain_world(seed))
}

test "agrees with the model on a fixed sample" {
  for seed in 0..2000 { expect_same_as_model(uncertain_world(u64(seed))) }
}
