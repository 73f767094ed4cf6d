import ../rules/cast { Power }
import ../rules/edition { Edition }
import ./finale

test "every crisis and every act is written with a plan for three powers, one for two and one for one" {
  for dilemma in Town.all.map(town => town.crisis()) + finale.acts {
    expect dilemma.plans.map(plan => Set.of(plan.needs()).size) == [3, 2, 1]

    // The page calls the first plan the best.
    nets = dilemma.plans.map(plan => plan.outcome.effect.net())
    expect nets[0] > nets[1] and nets[0] > nets[2]
  }
}

test "a crisis's plan that one power carries alone has effects that add up to less than zero" (
  town: Town,
  edition: Edition,
) {
  for plan in edition.amend(town.crisis()).plans {
    if Set.of(plan.needs()).size == 1 { expect plan.outcome.effect.net() < 0 }
  }
}

test "every power has a part in the final show" (power: Power) {
  expect finale.acts.any(act => act.plans.any(plan => plan.requires(power)))
}
