// Puts a season's dilemmas in order.
import random
import ../rules/schedule { Script, town_count }
import ./finale
import ./matters
import ./towns { Town }

// Each town has a small matter, which depends on the seed, and then its own crisis.
pub fn script_for(seed: Int) -> Script {
  var rng = random.new(seed)
  drawn = rng.sample(matters.all, town_count)
  tour = Town.all.flat_map(town => [drawn[Int(town)], town.crisis()])
  tour + finale.acts
}

test "no dilemma comes twice in a season" (seed: Int) {
  expect Set.of(script_for(seed).map(dilemma => dilemma.title)).size == 20
}

test "every dilemma has a plan that costs nothing, and doing nothing is its worst outcome" (
  seed: Int,
) {
  for dilemma in script_for(seed) {
    effects = dilemma.plans.map(plan => plan.outcome.effect)
    expect effects.any(effect => effect.cash >= 0)
    expect effects.all(effect => effect.net() > dilemma.deadlock.effect.net())
  }
}
