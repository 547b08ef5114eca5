import ./helpers { Coins, OneOfThree, SmallPolicy, furniture, household, jewelry, loss }

// Returns the old estimate, and the shortcuts that changed it.
fn changes(policy: Policy, losses: [Loss]) -> (Usd, List<(Shortcut, Usd)>) {
  comparison = compare(policy, losses)
  expect comparison.unexplained == 0
  all = Shortcut.all.map(shortcut => (shortcut, comparison.change(shortcut)))
  (comparison.old_estimate, all.filter(((_, change)) => change != 0))
}

test "a cheap first thing let the old module forget most of the deductible" {
  stool = loss(furniture, 100)
  sofa = loss(furniture, 900)
  expect changes(household(), [stool, sofa]) == (900, [(:first_item_only, -400)])
  expect changes(household(), [sofa, stool]) == (500, [])
}

test "a second category cost a second deductible" {
  expect changes(household(), [loss(furniture, 900), loss(jewelry, 900)])
    == (800, [(:deductible_per_category, 500)])
}

test "things passed their category's limit together" {
  expect changes(household(), List.filled(3, loss(jewelry, 1000)))
    == (2500, [(:category_limit_per_item, -1500)])
}

test "the deductible was in the same place for every policy" {
  expect changes(household(:before_item_limits), [loss(jewelry, 1200)])
    == (500, [(:fixed_placement, 200)])
  expect changes(household(:after_limits), List.filled(3, loss(furniture, 4000)))
    == (10_000, [(:fixed_placement, -500)])
}

test "the known shortcuts account for all that the old module does" (
  small: SmallPolicy,
  lines: [(OneOfThree, Coins)],
) {
  expect compare(small.policy(), small.losses(lines)).unexplained == 0
}

test "a change to the old module isn't blamed on a known shortcut" {
  Adviser.settle.answer_next(450)
  expect compare(household(), [loss(furniture, 900)])
    == Comparison { old_estimate: 450, unexplained: -50, changes: [0, 0, 0, 0] }
}

test "a negative estimate from Python is refused" {
  Adviser.settle.answer_next(-1)
  expect compare(household(), []) fails NegativeEstimate {}
}
