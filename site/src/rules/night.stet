// The show that ends each town, and what it earns and costs.
import ./cast { Performer, Power }
import ./fortunes { Effect, Level }
import ./powers { Powers }

pub const wages = 3
pub const renown_per_coin = 5

// A performer can carry this many powers. Each one more wears on everybody's spirits.
pub const fair_load = 2

pub fn takings(renown: Level) -> Int { renown / renown_per_coin }

spec fn load(powers: Powers, who: Performer) -> Int {
  Power.all.count(power => powers.holder(power) == :performer(who))
}

pub fn overload(powers: Powers, who: Performer) -> Int {
  claim result == max(0, load(powers, who) - 2)

  max(0, powers.held_by(:performer(who)).size - fair_load)
}

pub fn night_effect(renown: Level, powers: Powers) -> Effect {
  // These are the accounts that "How to play" gives.
  claim result.cash == renown / 5 - 3 and result.renown == 0
  claim result.spirits == -Performer.all.sum(who => max(0, load(powers, who) - 2))
  claim never panics

  // There are only eight powers to go round, so the strain always fits in a Shift.
  prove load(powers, :zofia)
      + load(powers, :bruno)
      + load(powers, :odile)
      + load(powers, :pim)
      + load(powers, :renata)
      + load(powers, :kit)
    <= 8
  Effect {
    cash: takings(renown) - wages,
    spirits: -Performer.all.sum(who => overload(powers, who)),
  }
}
