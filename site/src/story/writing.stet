// Shorthand for writing dilemmas.
import ../rules/cast { Aim, Power }
import ../rules/dilemma { Outcome, Plan }
import ../rules/fortunes { Effect, Shift }

// An effect is written as (cash, renown, spirits).
pub fn outcome(effect: (Shift, Shift, Shift), story: Str) -> Outcome {
  Outcome { effect: Effect { cash: effect.0, renown: effect.1, spirits: effect.2 }, story }
}

// The first of `needs` is the power that puts the plan forward. A plan that costs cash gets the
// purse from its season's edition, if it isn't listed.
pub fn plan(
  label: Str,
  needs: [Power],
  aims: [Aim],
  effect: (Shift, Shift, Shift),
  story: Str,
) -> Plan {
  Plan { label, lead: needs[0], partners: needs[1..], aims, outcome: outcome(effect, story) }
}
