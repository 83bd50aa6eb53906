import ./logic { Exclusion }
import ./worlds { rule, theory_of }

// 0 causes 1, which causes 2.
fn chain() -> Theory {
  var theory = theory_of([rule(0, 1), rule(1, 2)])
  theory.add_exclusion(Exclusion { facts: [2, 3, 4], most: 1, line: 9 })
  theory
}

expect Evidence { seen: [0, 2] }.is_explained_by([true, false, true])
expect not Evidence { seen: [0, 1] }.is_explained_by([true, false, true])

test "only a sign that's confirmed absent counts against an assumption" {
  expect Evidence { absent: [2] }.objection_to(chain(), [0]) == :predicts_absent(2)
  expect Evidence { unsure: [2] }.objection_to(chain(), [0]) is none
  expect Evidence {}.objection_to(chain(), [0]) is none
}

test "an exclusion covers what's predicted, seen and known, as well as what's assumed" {
  expect Evidence {}.objection_to(chain(), [0, 3]) == :together([2, 3], 9)
  expect Evidence { seen: [3] }.objection_to(chain(), [0]) == :together([2, 3], 9)
  expect Evidence { known: [4] }.objection_to(chain(), [0]) == :together([2, 4], 9)
  expect Evidence { seen: [2] }.objection_to(chain(), [0]) is none
}
