// What the player is looking at. Its balloons glow, and faces show what they think of a plan.
import ./rules/cast { Power }
import ./rules/dilemma { Plan }

pub type Spotlight = off | on_plan(Plan) | on_power(Power)

pub var current = Spotlight.off

pub fn shine(target: Spotlight) { @current = target }
