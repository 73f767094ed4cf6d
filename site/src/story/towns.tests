import ../rules/cast { Power }
import ./finale

test "every crisis and every act has a plan for three powers, one for two and one for one" {
  for dilemma in Town.all.map(town => town.crisis()) + finale.acts {
    expect dilemma.plans.map(plan => Set.of(plan.needs()).size) == [3, 2, 1]
  }
}

test "every power has a part in the final show" (power: Power) {
  expect finale.acts.any(act => act.plans.any(plan => plan.requires(power)))
}
