// The show that ends each town, and what it earns and costs.
import ./cast { Performer }
import ./fortunes { Effect, Level }
import ./powers { Powers }

pub const wages = 3
pub const renown_per_coin = 5

// A performer can carry this many powers. Each one more wears on everybody's spirits.
pub const fair_load = 2

pub fn takings(renown: Level) -> Int { renown / renown_per_coin }

pub fn overload(powers: Powers, who: Performer) -> Int {
  max(0, powers.held_by(:performer(who)).size - fair_load)
}

pub fn night_effect(renown: Level, powers: Powers) -> Effect {
  Effect {
    cash: takings(renown) - wages,
    spirits: -Performer.all.sum(who => overload(powers, who)),
  }
}
