import ./worlds { World, consequences, fact_count, uncertain_world }

fn expect_same_as_model(world: World) {
  theory = world.theory()
  courses = Courses(theory, world.evidence)
  for assumed in world.assumption_sets().filter(set => world.fits(set)) {
    fitting = world.fitting_courses(assumed)
    outlook = Outlook.of(courses, assumed)
    expect fitting.has(outlook.course.steps.map(step => step.fact).sorted())
    for fact in 0..fact_count {
      expect outlook.is_certain[fact] == fitting.all(course => course.has(fact))
      expect outlook.is_possible[fact] == fitting.any(course => course.has(fact))
    }

    effects = outlook.course.sometimes_effects_behind(theory, world.evidence.seen)
    for spare in effects {
      rules = world.rules.filter(
        rule => not rule.is_sometimes or (rule.effect != spare and effects.has(rule.effect))
      )
      reached = consequences(rules, world.evidence.known + assumed)
      expect not world.evidence.seen.all(sign => reached.has(sign))
    }
  }
}

test "sums up what trying every course finds, and shows one with no effect to spare" (seed: u64) {
  expect_same_as_model(uncertain_world(seed))
}

test "agrees with the model on a fixed sample" {
  for seed in 0..5000 { expect_same_as_model(uncertain_world(u64(seed))) }
}
